// The generated header defines each of these types as a macro for itself too, and then cgo finds
// "inconsistent definitions" when several Go files use one.
#include "lib/waitlist.h"

#undef waitlist_Text
#undef waitlist_TextSlice
#undef waitlist_DateList
#undef waitlist_PlaceList
#undef waitlist_TextList
#undef waitlist_SkipList
#undef waitlist_VacancyList
#undef waitlist_Bytes
