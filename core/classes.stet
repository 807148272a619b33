// A pass tells what's a copy by giving each node a number, its class, which its copies have too.
// There are three ways to work those out, and the passes need them all:
//
// - classes_as_written.stet takes a let's name to be just a variable. That's what a naming goes by
//   with `reuses_names` off. It also finds how high each piece of work can move.
// - classes_by_value.stet reads a let's name as its value, which is what `reuses_names` asks for.
// - classes_in_cascade.stet numbers one piece at a time, so that cascading.stet can replace the
//   copies inside a piece before it's numbered. The other two need the whole tree first.
//
// The run-time check has its own ways, in equating.stet and retracing.stet, and mustn't use these.

// Returns a class for a node that's to be like nothing else. No other class is negative.
pub fn unique_class(at: Int) -> Int { -1 - at }
