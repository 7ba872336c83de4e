// Package threaddump reads streaming thread dumps, and finds the few threads
// that are holding up the rest. The project's README documents the layout.
package threaddump

// #cgo LDFLAGS: ${SRCDIR}/lib/libthreaddump.a
// #include <stdlib.h>
// #include "lib/threaddump.h"
//
// // The library keeps pointers to its heap, so this has to be in C's memory.
// typedef struct { threaddump_Heap heap; threaddump_Reader reader; } state;
import "C"

import (
	"bytes"
	_ "embed"
	"encoding/json"
	"errors"
	"fmt"
	"runtime"
	"sync"
	"unsafe"
)

// Go's build cache doesn't look at an archive in LDFLAGS. Embedding it makes
// the cache notice a new build, and the linker drops the unused copy.
//
//go:embed lib/libthreaddump.a
var _ string

var (
	// ErrClosed is returned by a Reader that has been closed.
	ErrClosed = errors.New("threaddump: the reader is closed")
	// ErrOutOfMemory means that a call needed more than Options.MaxMemory, or
	// than the machine had. The call's events are lost, and the Reader is closed.
	ErrOutOfMemory = errors.New("threaddump: out of memory (see Options.MaxMemory)")
)

// Options configures a Reader.
type Options struct {
	// MaxMemory limits the bytes that the Reader holds outside Go's heap. Zero
	// means no limit. Set it if the uploads come from strangers.
	MaxMemory uint
}

// A Reader reads the uploads of one process, oldest first. It is safe for
// concurrent use, and separate Readers run in parallel.
type Reader struct {
	mutex sync.Mutex
	state *C.state // nil once closed
}

// NewReader returns a Reader, which the caller must close.
func NewReader(options Options) (*Reader, error) {
	r := &Reader{state: (*C.state)(C.calloc(1, C.sizeof_state))}
	if r.state == nil {
		return nil, ErrOutOfMemory
	}
	r.state.heap.limit = C.size_t(options.MaxMemory)
	err := r.call(func() C.threaddump_TryStatus {
		return C.threaddump_try_new_reader(&r.state.heap, &r.state.reader)
	})
	if err != nil {
		return nil, err
	}
	return r, nil
}

// Push reads the next bytes of an upload, which may stop anywhere. It returns
// an Event for each dump that ended in them, and for each bad line. A chunk of
// any size needs no more of MaxMemory than it would in pieces of 64 KiB, and no
// other call comes in the middle of it.
func (r *Reader) Push(chunk []byte) ([]Event, error) {
	r.mutex.Lock()
	defer r.mutex.Unlock()

	all := []Event{}
	for _, piece := range split(chunk) {
		text := C.threaddump_Bytes{
			data: (*C.uint8_t)(unsafe.SliceData(piece)),
			size: C.size_t(len(piece)),
		}
		events, err := r.events(func(result *C.threaddump_Text) C.threaddump_TryStatus {
			return C.threaddump_try_push(&r.state.heap, &r.state.reader, text, result)
		})
		if err != nil {
			return nil, err
		}
		all = append(all, events...)
	}
	return all, nil
}

// split cuts a chunk at the last line break in each 64 KiB, since the library
// holds all the events of a piece at once. It cuts no line, which the library
// would have to copy, even if that were a long comment or a run of NULs.
//
// It steps by fixed blocks, so that each piece ends just the lines that a caller's
// own piece of 64 KiB would, and has the same events. Stepping from the last cut
// would shift the pieces, and one could then hold more reports than any of the
// caller's, and need more memory than Push promises.
func split(chunk []byte) (pieces [][]byte) {
	const size = 64 << 10
	start := 0
	for from := 0; from+size < len(chunk); from += size {
		if at := bytes.LastIndexByte(chunk[from:from+size], '\n'); at >= 0 {
			pieces = append(pieces, chunk[start:from+at+1])
			start = from + at + 1
		}
	}
	return append(pieces, chunk[start:])
}

// EndUpload ends the upload, and reports a dump that is still open as cut
// short. The Reader can then be given the next upload, whose first dump is
// compared with the last of this one.
func (r *Reader) EndUpload() ([]Event, error) {
	r.mutex.Lock()
	defer r.mutex.Unlock()
	return r.events(func(result *C.threaddump_Text) C.threaddump_TryStatus {
		return C.threaddump_try_end_upload(&r.state.heap, &r.state.reader, result)
	})
}

// Close frees the Reader's memory. Events that it returned stay valid.
func (r *Reader) Close() {
	r.mutex.Lock()
	defer r.mutex.Unlock()
	r.free()
}

// events calls an export that returns events as JSON, and decodes them. The
// caller holds the mutex.
func (r *Reader) events(export func(*C.threaddump_Text) C.threaddump_TryStatus) ([]Event, error) {
	if r.state == nil {
		return nil, ErrClosed
	}

	var text C.threaddump_Text
	if err := r.call(func() C.threaddump_TryStatus { return export(&text) }); err != nil {
		return nil, err
	}
	defer C.threaddump_try_drop_Text(&r.state.heap, &text)

	var events []Event
	if err := json.Unmarshal(unsafe.Slice((*byte)(unsafe.Pointer(text.data)), text.size), &events); err != nil {
		return nil, fmt.Errorf("threaddump: decoding the library's events: %w", err)
	}
	return events, nil
}

// call runs an export. One that stops loses its whole heap, so that closes the Reader.
func (r *Reader) call(export func() C.threaddump_TryStatus) error {
	// The reason for a stop belongs to the thread.
	runtime.LockOSThread()
	defer runtime.UnlockOSThread()

	status := export()
	if status == C.threaddump_RETURNED {
		return nil
	}
	defer r.free()
	if status == C.threaddump_OUT_OF_MEMORY {
		return ErrOutOfMemory
	}
	return fmt.Errorf("threaddump: the library stopped: %s", C.GoString(C.threaddump_stopped()))
}

func (r *Reader) free() {
	if r.state != nil {
		C.threaddump_free_heap(&r.state.heap)
		C.free(unsafe.Pointer(r.state))
		r.state = nil
	}
}
