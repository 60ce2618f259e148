# Helpers for the scripts in this folder to source.

# expect_line FILE LINE
expect_line() {
  grep -qxF -- "$2" "$1" || { echo "expected '$2', but got:"; head -n 20 "$1"; exit 1; }
}
