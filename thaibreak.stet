// Finds where a line of Thai subtitle text may break. Text is UTF-8, and positions count bytes.

import ./src/dictionary
