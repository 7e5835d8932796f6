// This file is only here so that the package's public modules are proved together.

import ./drive
import ./floppyset
import ./simulator
