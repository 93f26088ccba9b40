// The program that an office runs. It preloads a kit, waits for its release, and assembles it.
import backoff
import cli
import error
import io
import net
import settings
import server/config
import server/listener { EndReason }
import ./cache { Cache }
import ./client { Client, Setback }
import ./output { Output }
import ./places { Places }
import ./session { Office }

// Fetches a press kit, and exits once it's complete. TOKEN is the office's token.
data Options is cli.Cli {
  server: settings.Peer,  // the server's HOST:PORT
  kit: Text,              // the kit's name
  cache: cli.File,        // a folder for preloaded bytes, which kits may share
  out: cli.File,          // where to put the kit: a file, or a folder for a kit of named files
}

fn main() {
  options = cli.read<Options>("office")
  token = settings.secret("TOKEN") else fail config.exit_error(2, "TOKEN isn't set")
  places = Places { caches: options.cache.path(), kit: options.kit, out: options.out.path() }
  var office = Office { cache: Cache.open(places), out: Output(places.out) }
  var retries =
    backoff.Backoff.new(max_attempts: Int.max_value(), first_delay: 200ms, max_delay: 3s)
  loop {
    {
      socket = net.connect(options.server.host, options.server.port) catch _ {
        fail Setback.unreachable
      }

      var server = Client.sign_in(socket.id(), token, options.kit)
      return office.follow(edit server)
    } catch e {
      match e {
        Setback(setback) => Log.line("trying again, since {setback.message}")
        EndReason(reason) => Log.line("trying again, since the connection ended: {reason}")
        cache.Damaged(_) => {
          Log.line("starting over, since the cache doesn't match the kit")
          office.cache.start_over()
        }
        error.Error(failure) => fail failure
        io.Error(failure) => {
          // A save is :busy if its unfinished file is deleted.
          has_gone = failure.reason is :missing | :busy
            and (office.out.was_usable() or office.cache.has_moved())
          if not has_gone { fail failure }
          Log.line("trying again, since something has gone: {failure}")
        }
      }
    }

    office.out.check_parent()
    if not retries.wait() { fail error.other("canceled") }
  }
}
