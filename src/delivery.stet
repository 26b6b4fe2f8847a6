// Tells whether some text has reached the machine at a connection's other end, read or not. That a
// write has succeeded only means that the text is in this machine's socket.
import net

// How many bytes had been written to a socket at the end of a flush. At any other time, the count
// could leave out text that's held back, or include a write that the socket has only partly taken.
pub type Flushed { socket: net.ConnId, bytes: Int }

pub fn Flushed.new(socket: net.ConnId) -> Flushed {
  Flushed { socket, bytes: Net.bytes_written(socket) }
}

// `end` counts from the connection's first byte.
pub type Delivery { end: Int, flushed: Flushed }

// Follows the next `size` bytes that are written after that flush.
pub fn Delivery.new(flushed: Flushed, size: Size) -> Delivery {
  Delivery { end: flushed.bytes + size, flushed }
}

pub fn Delivery.after(self, flushed: Flushed) -> Delivery { Delivery { ..self, flushed } }

// A socket that's been closed or reset may report nothing as unacknowledged, whatever became of it.
pub fn Delivery.has_arrived(self) -> Bool {
  socket = @flushed.socket
  @flushed.bytes - Net.unacked_bytes(socket) >= @end
    and Net.is_open(socket)
    and Net.peek(socket) is not :broken
}
