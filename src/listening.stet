// The recorder's end of its socket.
import error
import io
import net
import tasks

pub type Listener { socket: net.Conn, path: Path, file: io.Stat }

fn lost_socket() -> error.Error { error.other("the recorder's socket was removed or replaced") }

pub fn Listener.new(path: Path) -> Listener {
  socket = net.listen_at(path)
  Listener { socket, path, file: io.stat(path) else fail lost_socket() }
}

// Fails if clients can no longer find the socket. The kernel doesn't tell a listener of that.
pub fn Listener.check_reachable(self) {
  file = io.stat(@path) else fail lost_socket()
  if file.kind is not :socket or not file.is_same_file(@file) { fail lost_socket() }
}

// Waits for a client. This can't fail, so that it can be a side of a race.
pub fn Listener.accept(self) -> Net.accept { Net.accept(@socket) }

pub fn client_in(take accepted: Net.accept) -> net.Conn? {
  match take accepted {
    :ok(client) => client
    :timed_out | :canceled => none
    :closed | :malformed => fail error.other("the recorder's socket has stopped working")
  }
}

// Returns a client that has already called. The sleep only ends the wait if there's none.
pub fn Listener.waiting_client(self) -> net.Conn? {
  (accepted, _) = tasks.race(() => @accept(), () => tasks.sleep(1ms))
  client_in(accepted)
}
