// All that the reader has told us. The rest of the page is worked out from this.
import json { Json }
import ./godwit { releases }

// The positions of the release that she has and the one that she wants.
pub data Span { have: Size, want: Size } where have < want < releases.size

pub data Interview { span: Span = Span { have: 0, want: releases.size - 1 } }

pub Interview is Json

// If she picks the release that she wanted, or a later one, she's taken to want the latest.
pub fn Interview.set_have(edit self, have: Size) {
  @span = Span { have, want: if have < @span.want { @span.want } else { releases.size - 1 } }
}

pub fn Interview.set_want(edit self, want: Size) { @span = Span { have: @span.have, want } }
