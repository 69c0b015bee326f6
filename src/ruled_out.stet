// This is `never`, for generic code. The release of a page or a library that imports this package
// won't use claims to prove a guard in such code. So that code tests the condition and calls this,
// which isn't generic, and claims prove that no call is reached.
pub fn ruled_out() -> never {
  proved require false

  never
}
