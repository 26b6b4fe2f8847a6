// Tells whether some text has reached the machine at a connection's other end, read or not. That a
// write has succeeded only means that the text is in this machine's socket.
import net

// Both numbers count from the connection's first byte. `written` leaves out a write that's under
// way, since the socket may only have taken a part of it.
pub type Delivery { socket: net.ConnId, end: Int, written: Int }

// Follows the next `size` bytes that are written. Call it once earlier output has been flushed.
pub fn Delivery.new(socket: net.ConnId, size: Size) -> Delivery {
  written = Net.bytes_written(socket)
  Delivery { socket, end: written + size, written }
}

pub fn Delivery.after_flush(self) -> Delivery {
  Delivery { ..self, written: Net.bytes_written(@socket) }
}

// A socket that's been closed or reset may report nothing as unacknowledged, whatever became of it.
pub fn Delivery.has_arrived(self) -> Bool {
  @written - Net.unacked_bytes(@socket) >= @end
    and Net.is_open(@socket)
    and Net.peek(@socket) is not :broken
}
