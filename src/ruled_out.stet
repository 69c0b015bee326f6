// What this package has to do so that the projects which import it can be released. Their release
// proves our guards again, for their own types, and has less to go on than `stet prove` has here.
//
// 1. In generic code, no guard may need a `proved require`, or a claim that takes a real proof. A
//    page's or a library's release would refuse it. So state the missing fact in the first of these
//    ways that works:
//    - A `where` on the type, as Tree has. It's tested once, and serves every function.
//    - A short claim or invariant that stands alone and is quick to prove.
//    - A plain `require`, if the callers can meet it in these same ways. It may repeat part of a
//      `proved require`, which stays for the claims.
//    - A test that calls `ruled_out()`. Write `xs.get(at) else ruled_out()` to read an item, and
//      `if not fact { ruled_out() }` for a fact that later lines need.
//    `stet check -v` lists the guards that are "left to the prover of claims", and none of those
//    may be in a generic function. test/add_library.sh checks this.
//
// 2. A `proved require`, and the spec functions that it leads to, may only use constants and spec
//    functions. An importer doesn't assume that an ordinary function returns. Its `stet prove`
//    would list that under Assumed, and its release would be refused for guards all over the
//    package. slow/importer.sh checks this.

// This is `never`, for generic code. It isn't generic itself, so claims can prove that no call of
// it is reached.
pub fn ruled_out() -> never {
  proved require false

  never
}
