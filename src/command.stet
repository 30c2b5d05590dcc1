// One command, as the record keeps it.
import server/store
import ./lines { Line }
import ./people { Name }

// Commands are numbered from 1, in the order in which they arrived.
pub type CommandId = Int

pub type Command { pub readonly author: Name, pub readonly text: Line }

pub Command is store.Row

pub fn Command.new(author: Name, text: Line) -> Command { Command { author, text } }
