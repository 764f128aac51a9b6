// Where the register is kept. It's a port, so that tests can make it slow or make it fail.

// `bytes` is the same text as a backup. `film_id` is new each time that the film is replaced, which
// tells that from a change within one film.
pub data Saved { film_id: Text, bytes: List<u8> }

pub port Disk {
  // After `:refused`, there may be a register all the same.
  read() within forever -> found(Saved) | missing | refused

  // Gives `:missing` just when `read` would. It's quick, however large the register is.
  peek() within forever -> missing | not_missing

  // Gives `:saved` once it's on disk.
  write(saved: Saved) keeps within forever -> saved | refused

  // Keeps what couldn't be read, if there's room, in case someone can mend it.
  set_aside(saved: Saved) keeps within forever -> saved | refused
}

// The register is a file, since a site's texts share only 5 MB. Earlier pages kept it as a text
// under the same key, and that old copy is read only while there's no file.
pub const key = "register"

pub data BrowserDisk {}

pub BrowserDisk is Disk {
  fn read(self) -> Disk.read {
    // This comes first, since another tab may write the file and remove the old copy meanwhile.
    old_copy = Storage.get(:unsent, key)
    match await Storage.get_file(key) {
      :found(file) => {
        bytes = (await Files.read_bytes(file)) else return :refused
        :found(Saved { film_id: Files.name(file), bytes })
      }
      :missing =>
        :found(Saved { film_id: "old copy", bytes: (old_copy else return :missing).bytes })
      :failed(_) => :refused
    }
  }

  fn peek(self) -> Disk.peek {
    if Storage.get(:unsent, key) is not none { return :not_missing }
    if (await Storage.get_file(key)) is :missing { :missing } else { :not_missing }
  }

  fn write(self, saved: Saved) -> Disk.write {
    if not await store_file(key, saved) { return :refused }
    if Storage.get(:unsent, key) is not none { _ = Storage.set(:unsent, key, none) }
    :saved
  }

  fn set_aside(self, saved: Saved) -> Disk.set_aside {
    if await store_file("{key}.unread", saved) { :saved } else { :refused }
  }
}

// The film's id is kept as the file's name.
fn store_file(file_key: Str, saved: Saved) -> Bool {
  await Storage.set_file(file_key, Files.from_bytes(saved.film_id, "application/json", saved.bytes))
}
