stet 55 sha384:26ddffcae810c9e652173bd82c143449b901fbec22662ef3d37be99e9c436ea6b13803723d2f2c6d0cbd96cded67af8a

// All that this program may access. If its code needs more, stet check says what to add.
limits src/main.stet
  may read args
  may edit $--socket, ./slowsigns.sock
  // That's the status socket, and the lock, whose name is a hash and so can't be listed.
  may listen on anything
  may connect to $--socket, ./slowsigns.sock
  may run sh -c *, cat -u *
  only src/driver, src/copier may use programs except Exec.pipe, Exec.standard_stream
  nobody may use net.listen
  only src/lock may use Sockets, net.any_named_socket
  only src/main may use net.listen_at
  only src/log may use Exec.pipe, Exec.standard_stream
  only src/driver may use exec.any_program
