// Handles one connection: it gets the player into a room, and then relays lines both ways.
import net
import tasks
import server/listener
import ./command
import ./narration
import ./outbox { max_outbox_size }
import ./theater { Member }

const max_line_size = 256

pub const options: listener.Options = listener.Options {
  idle_timeout: 5m,  // Long enough to read the rules before joining.
  shutdown_timeout: 4s,
  files_per_connection: 0,
  memory_per_connection: (20 << 10) + 2 * max_outbox_size,
  limits: tasks.Limits { cpu: :per_slice(10s), memory: 2 << 20 },
}

const how_to_join = "Type `join NAME`, or `join NAME ROOM` for a room of your own.\n"
const already_joined = "You've already joined.\n"
const farewell = "Mind the crockery on your way out.\n"

pub fn handle_connection(edit connection: listener.Connection) {
  connection.send("YOUR PLATES NOW\n{how_to_join}Type `help` for the rules.\n")
  member = wait_to_join(edit connection) else return
  connection.idle_timeout = forever  // From here on, the room decides who has been silent too long.
  relay(edit connection, member)
}

// Returns none if the connection should close without joining.
fn wait_to_join(edit connection: listener.Connection) -> Member? {
  loop {
    finish_reply(edit connection)
    line = connection.read_line(max_line_size)
    request = command.parse(line) catch typo {
      // Until it has joined, this client may be speaking some other protocol.
      if typo is :unknown_command {
        connection.send("That isn't a command. Connect again, and begin with `join NAME`.\n")
        return none
      }

      connection.send("{typo.hint()}\n")
      continue
    }

    match request {
      :join(name, room_name) => return theater.join(room_name, name) catch reason {
        connection.send(match reason {
          :name_taken => "That name is taken in this room. Try another.\n"
          :room_full => "That room is full. Try another, with `join NAME ROOM`.\n"
        })

        continue
      }
      :back(name, room_name, key) => return theater.come_back(room_name, name, key) catch _ {
        connection.send("No place is kept under that key.\n")
        continue
      }
      :act(_) => connection.send(how_to_join)
      :help => connection.send("{narration.help()}\n")
      :blank => {}
      :quit => {
        connection.send(farewell)
        return none
      }
    }
  }
}

fn relay(edit connection: listener.Connection, member: Member) {
  while member.send_output(edit connection) {
    connection.mark_idle()
    line = connection.read_line_or(max_line_size, member.output_notify(), () => member.has_output())
      else continue
    member.note_line()
    request = command.parse(line) catch typo {
      connection.send(if typo is :bad_back { already_joined } else { "{typo.hint()}\n" })
      continue
    }

    match request {
      :join(_, _) | :back(_, _, _) => connection.send(already_joined)
      :act(action) => member.act(action)
      :help => connection.send("{narration.help()}\n")
      :blank => {}
      :quit => {
        member.quit()
        return connection.send(farewell)
      }
    }
  }
}

// While more lines are waiting, `send` holds back up to 64 KB, which is more than
// `memory_per_connection` allows for. So each reply goes out before the next line is read.
fn finish_reply(edit connection: listener.Connection) {
  connection.flush()
  connection.mark_idle()
}

// The listener calls this whenever a connection ends, unless handle_connection returned normally.
pub fn send_goodbye(socket: net.Conn, reason: listener.EndReason) {
  goodbye = match reason {
    :full => "The theater is full. Try again later.\n"
    :draining => "The theater is closing. Goodbye.\n"
    :idle => "You were silent for too long. Goodbye.\n"
    :too_long => "That line is too long. Goodbye.\n"
    :stopped(_) | :closed | :aborted => return
  }

  _ = Net.write(socket, goodbye)
}
