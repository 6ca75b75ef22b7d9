// Imports the laws that no code calls, so that they're proved along with the rest.

import ./core/laws
