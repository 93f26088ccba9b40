// Carries out an editor's commands.
import server/listener
import server/rules
import ./protocol { EditorCommand }
import ./state { database }

// Sends the reply, once any change is on disk.
pub fn run(edit connection: listener.Connection, command: EditorCommand) {
  reply = match command {
    :create(name) => {
      database.change(rules.no_caller(), (state, _) => state.create_kit(name))
      "OK 0"
    }
  }

  connection.send("{reply}\n")
}
