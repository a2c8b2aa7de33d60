// The page's state: the interview, which is saved in the browser, and what follows from it.
import storage
import ./rules/godwit { releases }
import ./rules/interview { Interview }

live saved = storage.slot("interview", Interview {})

pub live have = @saved.value.span.have
pub live want = @saved.value.span.want

// The releases that she's about to pass, ending with the one that she wants.
pub live ahead = releases[@have + 1..@want + 1]

pub fn set_have(at: Size) { @saved.change(it => it.set_have(at)) }

pub fn set_want(at: Size) { @saved.change(it => it.set_want(at)) }
