// What the displays' port and the control port have in common.
import net
import server/listener

pub const max_line_size = 256

pub fn send_goodbye(socket: net.Conn, reason: listener.EndReason) {
  match reason {
    :full => _ = Net.write(socket, "error full\n")
    :too_long => _ = Net.write(socket, "error bad-command\n")
    :draining | :idle | :stopped(_) | :closed | :aborted => {}
  }
}
