// Where the register is kept. It's a port, so that tests can make it slow or make it fail.

pub port Disk {
  // After `:refused`, there may be a register all the same.
  read() within forever -> found(List<u8>) | missing | refused

  // Gives `:saved` once the bytes are on disk.
  write(bytes: [u8]) keeps within forever -> saved | refused

  // Keeps what couldn't be read, if there's room, in case someone can mend it.
  set_aside(bytes: [u8]) keeps within forever -> saved | refused
}

// The register is a file, since a site's texts share only 5 MB. Earlier pages kept it as a text
// under the same key, and that old copy is read only while there's no file.
pub const key = "register"

pub data BrowserDisk {}

pub BrowserDisk is Disk {
  fn read(self) -> Disk.read {
    // This comes first, since another tab may write the file and remove the old copy meanwhile.
    old_copy = Storage.get(:unsent, key)
    match await Storage.get_file(key) {
      :found(file) => :found((await Files.read_bytes(file)) else return :refused)
      :missing => :found((old_copy else return :missing).bytes)
      :failed(_) => :refused
    }
  }

  fn write(self, bytes: [u8]) -> Disk.write {
    if not await store_file(key, bytes) { return :refused }
    if Storage.get(:unsent, key) is not none { _ = Storage.set(:unsent, key, none) }
    :saved
  }

  fn set_aside(self, bytes: [u8]) -> Disk.set_aside {
    if await store_file("{key}.unread", bytes) { :saved } else { :refused }
  }
}

fn store_file(name: Str, bytes: [u8]) -> Bool {
  await Storage.set_file(name, Files.from_bytes(name, "application/json", bytes))
}
