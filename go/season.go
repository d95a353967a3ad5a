package typhoon

// #include "library.h"
import "C"

// A Storm is one named storm of a season. Its track is never joined to another's.
type Storm struct {
	Name  string `json:"name"`
	Track []Fix  `json:"track"`
}

// A DeclaredEvent is one event of a season. Only the storms that it names count for it.
type DeclaredEvent struct {
	ID     string   `json:"id"`
	Days   Days     `json:"days"`
	Storms []string `json:"storms"`
}

// A SeasonError says that a season's storms, readings or events are incomplete, or contradict each other.
type SeasonError struct{ Message string }

func (e *SeasonError) Error() string { return e.Message }

// A Season is all of the weather so far, with the events that were declared in it, for all the markets.
type Season struct{ handle *C.typhoon_Season }

// NewSeason checks and copies a season's records, as NewEvent does an event's. Any list may be empty,
// or in any order. No two events may share an id, a day or a storm, and no two storms a name.
func NewSeason(storms []Storm, rain []Reading, events []DeclaredEvent) (*Season, error) {
	checked, err := checkStorms(storms)
	if err != nil {
		return nil, &SeasonError{Message: err.Error()}
	}

	var result C.typhoon_SeasonOrSeasonError
	handle, err := forHandle(call[*C.typhoon_Season]{
		export: func(h *C.typhoon_Heap, l *loan) C.typhoon_TryStatus {
			var tracks C.typhoon_NamedTrackSlice
			var readings C.typhoon_ReadingSlice
			var declared C.typhoon_DeclaredEventSlice
			tracks.data, tracks.size = lend(l, convert(checked, l.storm))
			readings.data, readings.size = lend(l, convert(rain, l.reading))
			declared.data, declared.size = lend(l, convert(events, l.declaredEvent))
			return C.typhoon_try_Season_new(h, tracks, readings, declared, &result)
		},
		read: func() (*C.typhoon_Season, error) {
			if result.kind != C.typhoon_SeasonOrSeasonError_ok {
				return nil, &SeasonError{Message: textFromC(member[C.typhoon_SeasonError](&result.anon0).message)}
			}
			return member[C.typhoon_Season](&result.anon0), nil
		},
		blame: func() error { return blameSeason(storms, rain, events) },
	})
	if err != nil {
		return nil, err
	}
	return &Season{handle}, nil
}
