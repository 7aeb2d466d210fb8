// Package classlist turns a pasted class list into pupils' records and cubby labels.
// It keeps no state, and any number of goroutines may call it at once.
package classlist

// #cgo LDFLAGS: ${SRCDIR}/lib/libclasslist.a
// #include <stdlib.h>
// #include "lib/classlist.h"
import "C"

import (
	_ "embed"
	"errors"
	"fmt"
	"runtime"
	"unicode/utf8"
	"unsafe"
)

// Go's build cache ignores an archive in LDFLAGS, so this makes it notice a rebuilt library.
//
//go:embed lib/libclasslist.a
var _ string

// ErrInvalidUTF8 is returned for text in another encoding, since guessing it could change a name.
var ErrInvalidUTF8 = errors.New("classlist: text isn't valid UTF-8")

// Read reads one class's list. knownFamilyNames may be nil.
func Read(text string, knownFamilyNames []string) (List, error) {
	return read(text, knownFamilyNames, readOptions{})
}

// ReadTable reads one class's list, and each table in it by its headings. With no heading row it
// gives the same answer as Read.
func ReadTable(text string, knownFamilyNames []string) (List, error) {
	return read(text, knownFamilyNames, readOptions{byHeadings: true})
}

// ReadByNickname is like Read, but with labels by nickname. Nothing else in its answer differs.
func ReadByNickname(text string, knownFamilyNames []string) (List, error) {
	return read(text, knownFamilyNames, readOptions{byNickname: true})
}

// ReadTableByNickname is like ReadTable, but with labels by nickname.
func ReadTableByNickname(text string, knownFamilyNames []string) (List, error) {
	return read(text, knownFamilyNames, readOptions{byHeadings: true, byNickname: true})
}

type readOptions struct{ byHeadings, byNickname bool }

func read(text string, knownFamilyNames []string, options readOptions) (List, error) {
	var c call
	lent := c.lend(text)
	input := C.classlist_Str{data: lent.data, size: lent.size}
	names, count := lendAll(knownFamilyNames, c.lend)
	known := C.classlist_TextSlice{data: names, size: count}

	var result C.classlist_ClassList
	var list List
	err := c.run(func(heap *C.classlist_Heap) C.classlist_TryStatus {
		switch {
		case options.byHeadings && options.byNickname:
			return C.classlist_try_read_table_by_nickname(heap, input, known, &result)
		case options.byHeadings:
			return C.classlist_try_read_table(heap, input, known, &result)
		case options.byNickname:
			return C.classlist_try_read_list_by_nickname(heap, input, known, &result)
		default:
			return C.classlist_try_read_list(heap, input, known, &result)
		}
	}, func() { list = goList(result) })
	return list, err
}

// Labels returns a cubby label for each name, in the same order. Call it with the whole class
// after a record has been corrected, or a child has joined or left.
func Labels(names []Name) ([]Label, error) {
	var c call
	lent, count := lendAll(names, c.lendName)

	var result C.classlist_LabelList
	var labels []Label
	err := c.run(func(heap *C.classlist_Heap) C.classlist_TryStatus {
		return C.classlist_try_label_names(heap, C.classlist_NameSlice{data: lent, size: count}, &result)
	}, func() { labels = goSlice(result.data, result.size, goLabel) })
	return labels, err
}

// LabelsByNickname is like Labels, but each child's nickname takes the place of the given name.
func LabelsByNickname(class []Child) ([]Label, error) {
	var c call
	lent, count := lendAll(class, func(child Child) C.classlist_Child {
		return C.classlist_Child{name: c.lendName(child.Name), nickname: c.lend(child.Nickname)}
	})

	var result C.classlist_LabelList
	var labels []Label
	err := c.run(func(heap *C.classlist_Heap) C.classlist_TryStatus {
		return C.classlist_try_label_by_nickname(heap, C.classlist_ChildSlice{data: lent, size: count}, &result)
	}, func() { labels = goSlice(result.data, result.size, goLabel) })
	return labels, err
}

// call holds the strings that one call of the library borrows, until run returns.
type call struct {
	pinner runtime.Pinner
	err    error
}

func (c *call) lend(s string) C.classlist_Text {
	if !utf8.ValidString(s) {
		c.err = ErrInvalidUTF8
	}
	if s == "" {
		return C.classlist_Text{}
	}
	data := unsafe.StringData(s)
	c.pinner.Pin(data)
	return C.classlist_Text{data: (*C.char)(unsafe.Pointer(data)), size: C.size_t(len(s))}
}

func (c *call) lendName(n Name) C.classlist_Name {
	return C.classlist_Name{
		given: c.lend(n.Given), middle: c.lend(n.Middle),
		family: c.lend(n.Family), suffix: c.lend(n.Suffix),
	}
}

func lendAll[From, To any](items []From, lend func(From) To) (*To, C.size_t) {
	var lent []To
	for _, item := range items {
		lent = append(lent, lend(item))
	}
	return unsafe.SliceData(lent), C.size_t(len(lent))
}

// run makes the call on a heap of its own, and calls copyResult before that heap is freed.
func (c *call) run(invoke func(*C.classlist_Heap) C.classlist_TryStatus, copyResult func()) error {
	defer c.pinner.Unpin()
	if c.err != nil {
		return c.err
	}

	// The reason that a call stopped is kept by its thread.
	runtime.LockOSThread()
	defer runtime.UnlockOSThread()

	heap := (*C.classlist_Heap)(C.calloc(1, C.sizeof_classlist_Heap))
	if heap == nil {
		return errors.New("classlist: out of memory")
	}
	defer C.free(unsafe.Pointer(heap))
	defer C.classlist_free_heap(heap)

	if invoke(heap) != C.classlist_RETURNED {
		return fmt.Errorf("classlist: %s", C.GoString(C.classlist_stopped()))
	}
	copyResult()
	return nil
}

func goList(l C.classlist_ClassList) List {
	return List{
		Pupils:  goSlice(l.pupils.data, l.pupils.size, goPupil),
		Skipped: goSlice(l.skipped.data, l.skipped.size, goSkippedLine),
		Pattern: Pattern{Order(l.pattern.order), Support(l.pattern.support)},
	}
}

func goPupil(p C.classlist_Pupil) Pupil {
	return Pupil{
		LineNumber: int(p.line_number),
		Source:     goString(p.source),
		Name: Name{
			Given: goString(p.name.given), Middle: goString(p.name.middle),
			Family: goString(p.name.family), Suffix: goString(p.name.suffix),
		},
		Nickname: goString(p.nickname),
		Notes:    goSlice(p.notes.data, p.notes.size, goString),
		Order:    Order(p.order),
		Basis:    Basis(p.basis),
		Label:    goString(p.label),
		Concerns: goSlice(p.concerns.data, p.concerns.size, goConcern),
		Cells:    goSlice(p.cells.data, p.cells.size, goCell),
	}
}

func goCell(c C.classlist_Cell) Cell {
	return Cell{goString(c.heading), goString(c.text), bool(c.is_name)}
}

func goConcern(c C.classlist_Concern) Concern { return Concern(c) }

func goSkippedLine(l C.classlist_SkippedLine) SkippedLine {
	return SkippedLine{int(l.line_number), goString(l.source)}
}

func goLabel(l C.classlist_Label) Label { return Label{goString(l.text), bool(l.has_namesake)} }

func goString(t C.classlist_Text) string {
	return string(unsafe.Slice((*byte)(unsafe.Pointer(t.data)), t.size))
}

func goSlice[From, To any](data *From, size C.size_t, convert func(From) To) []To {
	var items []To
	for _, item := range unsafe.Slice(data, size) {
		items = append(items, convert(item))
	}
	return items
}
