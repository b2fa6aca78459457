// The file that stays with the firm, and that's all it takes to restore a draft.
import crc
import json { Json }
import ./dates { Order }
import ./key { Key }
import ./shift { Shift }

// The shift and the order are for any new dates that the editor writes.
pub data KeyFile { code: Text, shift: Shift, order: Order, key: Key }
pub KeyFile is Json

// Six digits that go in the names of both a copy and its key, so that the two can be paired. They
// come from the copy, and so tell its reader nothing new.
pub fn code_for(disguised: Str) -> Text { (Int(crc.crc32(0, disguised)) % 1_000_000).zero_pad(6) }

pub fn KeyFile.write(self) -> Text { json.encode(self) }

// Returns none for anything but a sound key.
pub fn read(text: Str) -> KeyFile? { json.try_decode<KeyFile>(text) }

pub proof fn reads_back(file: KeyFile) { claim read(file.write()) == file }
