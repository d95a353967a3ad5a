#include "lib/typhoon.h"

// The header also defines each of these types as a macro for itself. cgo would then take it for a
// different type in each Go file.
#undef typhoon_FixList
#undef typhoon_PaymentList
#undef typhoon_Str
#undef typhoon_Text
#undef typhoon_TextList
