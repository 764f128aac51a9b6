// The shot whose panel is open. It's kept in the address, so Back closes it, and the screen behind
// it stays as it was.
import router

pub live code = router.query("shot")

pub fn open(shot: Str) { router.step("?shot={shot}") }

pub fn close() {
  if router.segments().first() is some(screen) {
    router.return_to("/{screen}")
  } else {
    router.return_to("/")
  }
}
