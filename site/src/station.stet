// The page's state: the record, and what the person has chosen to look at.
import ./invent/logger
import ./rules/lens { Lens }
import ./rules/readings { read_log }
import ./rules/selection { Selection }

pub var lens = Lens.chance
pub var selection = Selection {}

pub live readings = read_log(logger.invent_log(1))

pub fn choose_lens(chosen: Lens) { @lens = chosen }
