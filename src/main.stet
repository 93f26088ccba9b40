// Preloads press kits at regional offices, and withholds their sensitive spans until release.
// README.md has the protocol.
import cli
import net
import system
import tasks
import server/config
import server/listener
import server/saved_state
import ./downloads
import ./editors
import ./kit
import ./listings
import ./offices
import ./releases
import ./secrecy
import ./state { database }
import ./talk
import ./uploads { Uploads }

// An upload is only read to send its published bytes or their checksums, to check an approval, or
// to list a file that has no secrets.
claim never uses Uploads.read except [offices.read_parcels]
claim never uses offices.read_parcels except [offices.send_news, offices.send_range]
claim never uses Uploads.digest except [editors.approve, listings.add_checksums]

// `State.rules` lets an approval bring a release forward, so nothing else may make one.
claim never uses kit.Kit.approve except [editors.approve]

// Serves press kits. EDITORS and OFFICES list who may sign in, as name:token,name:token.
data Options is cli.Cli {
  listen: net.Address,  // where editors and offices connect
  data: cli.File,       // the folder that holds the kits
}

fn run_listener(address: net.Address, server: talk.Server) {
  has_listened = listener.serve(
    address.host,
    address.port,
    talk.options,
    port => Console.line("listening on {address.line_with_port(port)}"),
    connection => talk.handle_connection(edit connection, server),
    talk.send_goodbye,
    background: releases.release_on_time,
  )
  if not has_listened { tasks.quit(1) }
}

fn main() {
  system.private_file_modes()  // so that this machine's other users can't read the kits
  options = cli.read<Options>("presskit")
  editors = config.tokens_from_env("EDITORS")
  offices = config.tokens_from_env("OFFICES")
  if editors.overlaps(offices) {
    fail config.exit_error(
      2,
      "a token is in both EDITORS and OFFICES, so an office could unmark a span",
    )
  }

  with saved_state.Store = database.open_in(options.data.path()) {
    files = Uploads.open(options.data.path())

    // The open store keeps out a second server, which could otherwise be receiving an upload. An
    // empty store may be standing in for one that's yet to be restored, whose kits need the files.
    if database.state().has_kits() { files.remove_all_except(database.state().uploads()) }
    server = talk.Server { editors, offices, files }
    database.upkeep().run(() => run_listener(options.listen, server))
  }
}
