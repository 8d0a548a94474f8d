// Freed time, which is all that R10 has to look at.
//
// A job gets its earliest fit when it reserves, and again in each compression. Taking cores gives
// no job an earlier one, so only a hold or a window that gives up some seconds can. The plan notes
// the end of the latest such seconds in `freed_until`, as it makes each change. Any earlier fit
// then has to start before that. So R10 searches only that far, and is skipped if nothing was
// freed.
//
// A repair is the exception. It lifts reservations without freeing their time, since most go
// straight back, and `put_back` frees only those that don't.
part of plan

// Whether `freed_until` is late enough, so that R10 overlooks no earlier fit.
pub spec fn Plan.knows_of_freed_time(self) -> Bool { @is_settled_from(@freed_until) }

pub fn Plan.has_freed_time(self) -> Bool { @freed_until > @now }

fn Plan.free(edit self, span: Span) { @freed_until = max(@freed_until, span.end) }

// A hold that is replaced by one that covers it, as in an extension, frees nothing.
fn covers(after: Span?, before: Span) -> Bool {
  span = after else return false
  span.start <= before.start and span.end >= before.end and span.cores >= before.cores
}

// For when R10 has finished. Returns where the freed time ended.
fn Plan.forget_freed_time(edit self) -> Int { replace(edit @freed_until, @now) }
