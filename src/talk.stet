// Handles one connection: it signs the client in, and then takes the commands of that role.
import error
import io
import net
import server/auth_throttle
import server/config
import server/listener { EndReason }
import ./editors
import ./offices
import ./protocol { max_line_size }
import ./quotas { Quotas }
import ./rejection { Rejection }
import ./uploads { Uploads }

pub data Server { editors: config.Tokens, offices: config.Tokens, files: Uploads }

pub const options: listener.Options = listener.Options {
  read_timeout: 1m,
  shutdown_timeout: 4s,
  memory_per_connection: 4 * uploads.chunk_size,
}

type Client = editor | office(name: Text)

// A reason to end the connection. After a line that isn't understood, what follows may be a file's
// contents, so it mustn't be taken for commands.
type Refusal = syntax | denied | busy

pub fn handle_connection(edit connection: listener.Connection, server: Server) {
  serve(edit connection, server) catch e {
    match e {
      EndReason(reason) => fail reason
      Refusal(refusal) => connection.send("ERR {refusal.name}\n")
      error.Error(_) | io.Error(_) => {
        Log.line("a request failed: {e}")
        connection.send("ERR down\n")
      }
    }
  }
}

fn serve(edit connection: listener.Connection, server: Server) {
  client = sign_in(edit connection, server)
  :office(name) = client else return take_commands(edit connection, server, client)
  limits = Quotas(options.effective_max_connections(), server.offices.names().size)
  if not limits.try_run(name, () => take_commands(edit connection, server, client)) {
    fail Refusal.busy
  }
}

fn take_commands(edit connection: listener.Connection, server: Server, client: Client) {
  connection.send("OK\n")

  // An office may take a long time to assemble a kit. TCP keepalive drops a client that's gone.
  connection.idle_timeout = forever
  loop {
    connection.mark_idle()
    line = connection.read_line(max_line_size)
    run_command(edit connection, server, client, line) catch Rejection(reason) {
      connection.send("ERR {reason.name}\n")
    }
  }
}

fn sign_in(edit connection: listener.Connection, server: Server) -> Client {
  connection.mark_idle()
  line = connection.read_line(max_line_size).utf8() else fail Refusal.syntax
  match line.words().list() {
    ["EDITOR", token] => {
      _ = owner_of(connection, token, server.editors)
      :editor
    }
    ["OFFICE", token] => :office(owner_of(connection, token, server.offices))
    else => fail Refusal.syntax
  }
}

fn owner_of(connection: listener.Connection, token: Str, tokens: config.Tokens) -> Text {
  match auth_throttle.verify_token_text(connection.socket, token, tokens) {
    :valid(name) => name
    :invalid => fail Refusal.denied
    :try_later => fail Refusal.busy
  }
}

fn run_command(edit connection: listener.Connection, server: Server, client: Client, line: [u8]) {
  match client {
    :editor => {
      command = protocol.parse_editor_command(line) else fail Refusal.syntax
      editors.run(edit connection, server.files, server.offices.names(), command)
    }
    :office(name) => {
      command = protocol.parse_office_command(line) else fail Refusal.syntax
      offices.run(edit connection, server.files, name, command)
    }
  }
}

pub fn send_goodbye(socket: net.Conn, reason: EndReason) {
  match reason {
    :full => _ = Net.write(socket, "ERR busy\n")
    :too_long => _ = Net.write(socket, "ERR syntax\n")
    :draining | :idle | :stopped(_) | :closed | :aborted => {}
  }
}
