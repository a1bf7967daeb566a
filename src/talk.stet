// Handles one connection. A change gets its reply only once it's on disk, and a query sees only
// what's on disk.
import error
import net
import server/auth_throttle
import server/config
import server/listener
import server/rules
import server/saved_state
import ./commands
import ./protocol
import ./refusal { Refusal }
import ./replies
import ./state { State, database }

const max_line_size = 4_096

pub const options: listener.Options = listener.Options {
  idle_timeout: 30m,  // A captain may wait a long time for a straggler.
  read_timeout: 1m,
  request_read_timeout: 1m,
  shutdown_timeout: 4s,
  files_per_connection: 0,
  memory_per_connection: 512 << 10,  // The largest reply is about 190 KB.
}

pub fn handle_connection(edit connection: listener.Connection, captains: config.Tokens) {
  // Nothing is read from the tour or done to it until the client has given a captain's token.
  claim before respond(_) {
    auth_throttle.verify_token_text(tokens: captains) returned :valid(_)
  }

  // Any other first line closes the connection, since the client may speak another protocol.
  token = protocol.parse_sign_in(connection.read_line(max_line_size))
    else return connection.send(replies.sign_in_first())
  match auth_throttle.verify_token_text(connection.socket, token, captains) {
    :valid(_) => connection.send(replies.ok())
    :invalid => return connection.send(replies.wrong_token())
    :try_later => return connection.send(replies.busy())
  }

  loop {
    connection.mark_idle()  // A shutdown doesn't wait for a connection that is between requests.
    line = connection.read_line(max_line_size)
    connection.flush()  // Earlier replies mustn't wait while this request is saved.
    reply = respond(line) catch e {
      match e {
        Refusal(refusal) => replies.refused(refusal)
        error.Error(failure) => {
          Log.line("can't save a change: {failure}")
          if failure.had_no_effect() { replies.not_saved() } else { replies.maybe_saved() }
        }
      }
    }

    connection.send(reply)
  }
}

fn respond(line: [u8]) -> Text {
  // A command's reply is one that the store gave back, which it does once the change is on disk.
  claim if succeeds and protocol.parse(line) returns :command(_) {
    any saved_state.Database<State>.change<Text>(_, _) returned saved { result == saved }
  }

  // It's the reply to that very command, run to its end. So a refusal has to fail the change, and
  // the store discards whatever had been done by then.
  claim if succeeds and protocol.parse(line) returns :command(command) {
    any commands.run(_, given, _) returned reply { given == command and result == reply }
  }

  match protocol.parse(line) {
    :query(query) => commands.answer(database.state().tour, query)
    :command(command) => database.change(
      rules.no_caller(),
      (state, tx) => commands.run(edit state.tour, command, tx.now),
    )
  }
}

pub fn send_goodbye(socket: net.Conn, reason: listener.EndReason) {
  match reason {
    :full => _ = Net.write(socket, replies.busy())
    :too_long => _ = Net.write(socket, replies.too_long())
    :draining | :idle | :stopped(_) | :closed | :aborted => {}
  }
}
