// The file that stays with the firm, and that's all it takes to restore a draft.
import crc
import json { Json }
import ./casts { Cast, FormerLabel }
import ./key { Document, Key }
import ./parties { Party }
import ./shift { Shift }
import ./written_dates { Order }

// What a case's next document takes over, besides the shift and the stand-ins.
pub data Carried {
  parties: List<Party>,
  labels: List<Text>,
  kept: List<Text>,
  former: List<FormerLabel> = [],
}

pub Carried is Json

// The code and the order are those of the case's latest document. A key from before cases could be
// continued has nothing `carried`.
pub data KeyFile { code: Text, shift: Shift, order: Order, key: Key, carried: Carried? = none }
pub KeyFile is Json

// The case's parties with their labels. It's none if the key is too old to have them, or if they've
// been damaged, though it still restores a draft.
pub fn KeyFile.cast(self) -> Cast? {
  carried = try @carried
  casts.checked_cast(carried.parties, carried.labels, carried.former)
}

// Every document of the case, from the first to the latest.
pub fn KeyFile.documents(self) -> List<Document> {
  @key.earlier + [Document { code: @code, order: @order, text: @key.document }]
}

// Six digits that go in the names of both a copy and its key, so that the two can be paired. They
// come from the copy, and so tell its reader nothing new.
pub fn code_for(disguised: Str) -> Text { (Int(crc.crc32(0, disguised)) % 1_000_000).zero_pad(6) }

pub fn KeyFile.write(self) -> Text { json.encode(self) }

// Returns none for anything but a sound key.
pub fn read(text: Str) -> KeyFile? { json.try_decode<KeyFile>(text) }

pub proof fn reads_back(file: KeyFile) { claim read(file.write()) == file }
