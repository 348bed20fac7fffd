// Keeps a second copy of the program from the same signs. The lock is a name among Linux's abstract
// sockets, which has no file for anyone to delete, and is freed however the program ends.
import codec
import error
import io
import net
import sha256
import sockets { Sockets }

// It's held until it's dropped. Nothing listens on it.
pub type Lock { bound: net.Conn }

// It's the same however the path is spelled, and is a hash because it has to fit in 107 bytes.
fn lock_name(socket: Path) -> Text {
  // On the tests' simulated disk, a socket's real path lacks the file's own name.
  file = socket.name() else panic("a path that can be listened on ends in a name")
  place = "{io.real_path(socket)}\n{file}"
  "@slowsigns-{codec.hex(sha256.sha256(place))}"
}

// Takes the lock for the status socket at this path, whose file has to exist.
pub fn acquire(socket: Path) -> Lock {
  name = lock_name(socket)
  bound = match Sockets.open(:local) {
    :ok(opened) => opened
    :failed(cause) => fail error.other("no socket for the lock: {cause}")
  }

  match Sockets.bind(bound, net.any_named_socket(name), 0) {
    :done => Lock { bound }
    :failed(:in_use) => fail error.other("another copy is running with the socket {socket}")
    :failed(cause) => fail error.other("the lock can't be taken: {cause}")
  }
}
