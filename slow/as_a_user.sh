#!/bin/sh
# Adds the package to a new project, and checks what only a user's build shows.
set -eu

package=$PWD
work=$(mktemp -d)
trap 'rm -rf "$work"' EXIT
cd "$work"
stet new . tool empty
stet add "$package" local/packlist

# A release doesn't prove the package again, as it would for a `proved require` on a `pub` function.
sed 's|^import packlist|import local/packlist|' "$package/demo/main.stet" > src/main.stet
stet release
grep '^claims: [0-9]*, not proved here' out/main.report

# Each of README.md's programs prints what its comment says.
readme_prints() {
  awk -v wanted="$1" '/^```/ { inside = /stet/ && ++seen == wanted; next } inside' \
    "$package/README.md" > src/main.stet
  test "$(stet run src/main.stet | paste -s -d ' ')" = "$2"
}

readme_prints 1 '-6 24 tea'
readme_prints 2 '[2, 0]'

# A list can't be used while its cursor is out, when it would look empty.
cat > src/main.stet << 'END'
import local/packlist { PackList }

fn main() {
  var list = PackList.of([:int(1)])
  list.with_cursor(0, (edit cursor) => cursor.insert(:int(list.size())))
}
END
stet check 2>&1 | grep 'error: edit-overlap'
