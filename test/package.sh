#!/bin/sh
# Adds the library to another project, and runs the README's example there.
set -eu
library="$(cd "$(dirname "$0")/.." && pwd)"
cd "$(mktemp -d)"
trap 'rm -rf "$PWD"' EXIT

stet new . tool empty > /dev/null
stet add "$library" facility/beamtime
mkdir sample
cp "$library/sample/records.json" sample
sed -n '/^```stet$/,/^```$/p' "$library/README.md" | grep -v '^```' > src/main.stet

stet needs --fix > /dev/null
stet run src/main.stet > out
diff - out <<END
Okafor owes 7765.00
wakefield is due in 92 days
END
