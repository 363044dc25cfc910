// What the tests of several files share.

import scatter { Span }

pub fn span(address: u64, size: Size) -> Span { Span { address, size } }
