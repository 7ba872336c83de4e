// How a report lists a thread that appears stuck.

import json { Json }

// The thread has been unmoved for this many dumps in a row, counting the latest.
pub data Stuck { thread: Size, dumps: Int }
pub Stuck is Json
