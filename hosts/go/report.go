package threaddump

// An Event has exactly one of its fields set.
type Event struct {
	Report  *Report  `json:"report,omitempty"`
	BadLine *BadLine `json:"bad_line,omitempty"`
}

// A BadLine doesn't follow the layout. It cuts its dump short, and the lines
// after it are skipped until the next dump begins. If it repeats an id, main or
// waits, the dump is cut before the thread that had the first one.
type BadLine struct {
	Number  int    `json:"number"`  // from 1 in each upload
	Problem string `json:"problem"` // a code, such as "unknown_keyword"
	Message string `json:"message"`
}

// A Report is what was found in one dump. Each thread that it mentions is an
// index into Threads, except for a LikelyOwner.
type Report struct {
	Label      string   `json:"label"`
	IsCutShort bool     `json:"is_cut_short"`
	Threads    []Thread `json:"threads"`
	Groups     []Group  `json:"groups"` // in order of first appearance
	Waits      []Wait   `json:"waits"`

	// In each deadlock, a thread waits for a lock that the next one holds, and
	// the last waits for the first.
	Deadlocks [][]int `json:"deadlocks"`

	// Each waiting thread is held up by one blocker. The one that holds up the
	// most comes first.
	Blockers []Blocker `json:"blockers"`

	// Cleared has indexes into the Blockers of the Reader's previous report, in
	// rising order. One has cleared if this dump isn't cut short, nothing
	// continues it, and no thread that it held up still waits for the same lock.
	// It hasn't if it blames some threads, and all are unmoved, which means whole
	// and alike in both dumps.
	Cleared []int `json:"cleared"`

	// Main is nil if no thread that was read is marked as the main one.
	Main *MainThread `json:"main,omitempty"`

	Stuck []Stuck `json:"stuck"`
}

// State is what a thread was doing.
type State string

const (
	Running State = "running"
	Blocked State = "blocked"
	Idle    State = "idle"
)

// A Thread is one thread of a dump.
type Thread struct {
	ID       string   `json:"id"`
	State    State    `json:"state"`
	Name     string   `json:"name"`
	IsMain   bool     `json:"is_main"`
	Holds    []string `json:"holds"`
	WaitsFor string   `json:"waits_for,omitempty"` // a lock, or "" for none
	Group    int      `json:"group"`               // an index into Report.Groups
}

// A Group is all the threads that have one stack.
type Group struct {
	Stack   Stack `json:"stack"`
	Threads []int `json:"threads"`
}

// A Stack lists frames from the innermost call outward. It is cut off if the
// dump stopped inside its thread, so that frames and locks may be missing.
type Stack struct {
	Frames   []string `json:"frames"`
	IsCutOff bool     `json:"is_cut_off"`
}

// A Wait connects a waiting thread with the owner of its lock.
type Wait struct {
	Thread int    `json:"thread"`
	Lock   string `json:"lock"`
	Owner  Owner  `json:"owner"`
}

// An Owner says who holds a lock.
type Owner struct {
	Kind   OwnerKind `json:"kind"`
	Thread *int      `json:"thread,omitempty"` // nil unless Kind is Known
}

// OwnerKind says how many of the threads that were read hold a lock.
type OwnerKind string

const (
	Unknown OwnerKind = "unknown" // none
	Known   OwnerKind = "known"   // exactly one
	Several OwnerKind = "several"
)

// A Blocker is what some chains of waits end at.
type Blocker struct {
	Cause   Cause  `json:"cause"`
	Threads []int  `json:"threads"`        // those to blame, and none for CauseUnknownOwner
	Lock    string `json:"lock,omitempty"` // set for CauseUnknownOwner and CauseSeveralOwners
	HeldUp  []int  `json:"held_up"`        // a deadlock holds up its own threads too

	// Continues is an index into the Blockers of the Reader's previous report,
	// or nil if this blocker wasn't there.
	Continues *int `json:"continues,omitempty"`

	// Dumps is how many reports in a row have had it, counting this one.
	Dumps int `json:"dumps"`

	Trend Trend `json:"trend"`

	// SteadyFrames is for a blocker that is one thread. It is how many outermost
	// frames its whole stacks have in common, over all those reports, and may be
	// 0. It is nil unless this stack and an earlier one are whole.
	SteadyFrames *int `json:"steady_frames,omitempty"`

	// LikelyOwner is nil unless the dump is cut short, the cause is
	// CauseUnknownOwner, and either one thread alone held the lock in the
	// previous report or the blocker continues one that had a likely owner.
	// It is never a thread that this dump shows whole.
	LikelyOwner *LikelyOwner `json:"likely_owner,omitempty"`
}

// A LikelyOwner is a thread that was a lock's only holder in an earlier report.
type LikelyOwner struct {
	DumpsAgo int `json:"dumps_ago"` // 1 for the Reader's previous report
	Thread   int `json:"thread"`    // an index into that report's Threads, and not this one's

	// ID and Name are as that report had them, but after 200 characters the rest
	// is replaced by "…".
	ID   string `json:"id"`
	Name string `json:"name"`
}

// Trend says how a blocker compares with the previous report. A blocker has the
// first of these that fits.
type Trend string

const (
	// TrendFrozen continues, and blames at least one thread, and all that it
	// blames are stuck.
	TrendFrozen Trend = "frozen"
	// TrendBusy continues, and a thread that it blames is whole in both dumps and
	// has changed its name, state, stack or locks.
	TrendBusy Trend = "busy"
	// TrendLasting continues.
	TrendLasting Trend = "lasting"
	// TrendHandedOver is one thread, and owns a waited-for lock that was waited
	// for before, with another known owner.
	TrendHandedOver Trend = "handed_over"
	// TrendNew has a previous dump, and neither that nor this one is cut short.
	TrendNew    Trend = "new"
	TrendUnsure Trend = "unsure"
)

// Cause says why a chain of waits ends.
type Cause string

const (
	// CauseThread is a thread that holds a lock, and waits for none.
	CauseThread Cause = "thread"
	// CauseCutOffThread is the same, but the dump stopped inside the thread, so
	// its wait may be missing.
	CauseCutOffThread  Cause = "cut_off_thread"
	CauseDeadlock      Cause = "deadlock"
	CauseUnknownOwner  Cause = "unknown_owner"
	CauseSeveralOwners Cause = "several_owners"
)

// MainThread says what the main thread is waiting behind, and what is waiting
// behind it.
type MainThread struct {
	Thread int `json:"thread"`

	// Chain begins with the main thread, and each thread waits for a lock that
	// the next one holds. It stops where there is no one owner to follow, or
	// before a thread would repeat.
	Chain []int `json:"chain"`

	// Blocker is an index into Report.Blockers, or nil if the main thread
	// doesn't wait for a lock.
	Blocker *int `json:"blocker,omitempty"`

	// WaitingBehind has the other threads whose chains lead to the main thread.
	WaitingBehind []int `json:"waiting_behind"`
}

// Stuck is a thread that should be moving, and is unmoved since the previous dump.
type Stuck struct {
	Thread int `json:"thread"`
	Dumps  int `json:"dumps"` // how many in a row show it unmoved, counting this one
}
