// Who may read what. A designer sees their own rows, and nobody else's.
import server/http
import server/private_rows { Private, Reader }
import server/saved_state { Tx }

// The field is private, so that other modules can look inside a row only through `open`.
pub check Viewer { reader: Reader }

pub fn viewer_for(caller: http.SignedIn<Text>) -> Viewer {
  claim result.reader.owner == caller.id

  Viewer { reader: private_rows.read_as(caller.id) }
}

pub fn viewer_on_public_route(caller: http.PublicCaller<Text>) -> Viewer {
  claim result.reader.owner == caller.id

  Viewer { reader: private_rows.read_as(caller.id) }
}

// The designer that a change is for, which a handler can't choose.
pub fn writer_for(tx: Tx) -> Viewer {
  claim result.reader.owner == tx.user_id

  Viewer { reader: private_rows.read_as(tx.user_id) }
}

pub fn Viewer.designer(self) -> Str { @reader.owner }

// Returns a row that was found under the viewer's own keys.
pub fn Viewer.open<T: Copy>(self, stored: Private<T>) -> T {
  claim stored.owner == @reader.owner

  stored.read(@reader) else panic("a row is kept under its owner's key")
}

// What a row holds. Only a claim can ask this.
pub spec fn inside<T: Copy>(stored: Private<T>?) -> T? {
  if stored is some(row) { row.read(private_rows.read_as(row.owner)) } else { none }
}
