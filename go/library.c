// Compiles the library's runtime, and passes its callbacks on to callbacks.go. Go can't define them
// itself, since cgo has no const parameters.

#include "lib/makeroom_rt.c"
#include "lib/makeroom_try.c"

#include "_cgo_export.h"

makeroom_RoomListOrNone makeroom_Campus_suitable_rooms(uint64_t caller, const makeroom_Meeting *meeting) {
  return makeroomSuitableRooms(caller, *meeting);
}

makeroom_CalendarOrNone makeroom_Campus_calendar(uint64_t caller, makeroom_Str room, const makeroom_Span *window) {
  return makeroomCalendar(caller, room, *window);
}

bool makeroom_Campus_is_canceled(uint64_t caller) { return makeroomIsCanceled(caller); }
