#include "lib/makeroom.h"

// The header also defines these types' names as macros, which makes cgo see a different type in
// each Go file.
#undef makeroom_MeetingList
#undef makeroom_MeetingSlice
#undef makeroom_RoomList
#undef makeroom_Str
#undef makeroom_Text
