// Gives the register to the person as a file.
import browser
import json
import ./store

pub fn backup() {
  Files.download(File([json.encode(store.film)], "{store.film.title} {store.today()}.json"))
}

pub fn unreadable() {
  saved = store.unreadable() else return
  Files.download(Files.from_bytes("Unreadable register {store.today()}.json", "", saved.bytes))
}
