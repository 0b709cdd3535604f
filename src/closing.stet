// Limits the connections that are being closed, which count against no token.
//
// Once a connection has ended, the listener reads on until the client stops sending, so that its
// last reply isn't lost to a reset. That takes up a place for as long as 8 seconds, so only the
// latest to end may do so.
import net
import server/listener
import ./quota { Places }

pub shared port Closing = ClosingQueue { join }

// The latest connections to end, of which most have closed already.
pub type ClosingQueue { sockets: Deque<net.ConnId> = Deque() }

pub fn ClosingQueue.new() -> ClosingQueue { ClosingQueue {} }

// Adds this connection, and returns the older ones that have to go at once. Those that are left get
// a quarter of the free room, or one place if that's more.
fn ClosingQueue.join(edit self, socket: net.ConnId, free_room: i128) -> List<net.ConnId> {
  var overdue = List<net.ConnId>()
  while @sockets.size >= free_room / 4 and @sockets.pop_front() is some(oldest) {
    overdue.push(oldest)
  }

  @sockets.push_back(socket)
  overdue
}

// Serves a connection. However that ends, it then joins those that are closing, which may cut off
// other clients' connections.
pub fn serve_then_cut_off_oldest<E>(socket: net.ConnId, serve: fn() fails E) {
  _cuts_off_when_dropped = Served { socket }
  serve()
}

// Only a cleanup runs after a panic or a limit has ended the task.
unique type Served { socket: net.ConnId } cleanup cut_off_oldest(socket)

fn cut_off_oldest(latest: net.ConnId) {
  if listener.is_draining() { return }  // Nobody needs a place, and they all end together.
  for oldest in Closing.join(latest, Places.free_room()) { Net.close(oldest) }
}
