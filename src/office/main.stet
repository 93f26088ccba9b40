// The program that an office runs. It preloads a kit, waits for its release, and assembles it.
import backoff
import cli
import error
import io
import net
import settings
import server/config
import server/listener { EndReason }
import ./cache { Cache }
import ./client { Client, Setback }
import ./output { Output }
import ./places { Places }
import ./session

// Fetches a press kit, and exits once it's complete. TOKEN is the office's token.
data Options is cli.Cli {
  server: settings.Peer,  // the server's HOST:PORT
  kit: Text,              // the kit's name
  cache: cli.File,        // a folder for preloaded bytes, which kits may share
  out: cli.File,          // where to put the kit: a file, or a folder for a kit of named files
}

fn main() {
  options = cli.read<Options>("office")
  token = settings.secret("TOKEN") else fail config.exit_error(2, "TOKEN isn't set")
  var preloaded =
    Cache.open(Places { caches: options.cache.path(), kit: options.kit, out: options.out.path() })
  var out = Output(options.out.path())
  var retries =
    backoff.Backoff.new(max_attempts: Int.max_value(), first_delay: 200ms, max_delay: 3s)
  loop {
    {
      socket = net.connect(options.server.host, options.server.port) catch _ {
        fail Setback.unreachable
      }

      var server = Client.sign_in(socket.id(), token, options.kit)
      return session.follow(edit server, edit preloaded, edit out)
    } catch e {
      match e {
        Setback(setback) => Log.line("trying again, since {setback.message}")
        EndReason(reason) => Log.line("trying again, since the connection ended: {reason}")
        cache.Damaged(_) => {
          Log.line("starting over, since the cache doesn't match the kit")
          preloaded.start_over()
        }
        error.Error(failure) => fail failure
        io.Error(failure) => {
          // A save is :busy if its unfinished file is deleted.
          has_gone =
            failure.reason is :missing | :busy and (out.was_usable() or preloaded.has_moved())
          if not has_gone { fail failure }
          Log.line("trying again, since something has gone: {failure}")
        }
      }
    }

    out.check_parent()
    if not retries.wait() { fail error.other("canceled") }
  }
}
