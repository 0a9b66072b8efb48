// Finds an RNA sequence's most stable fold, and shows which of its stems have close rivals.

import ./search
