# Checks that the scripts here share. It has no #! line, so it isn't run as a test.

# Runs a command, saves what it prints in the files out and err, and checks its exit code.
expect_exit() {
  expected_code=$1
  shift
  code=0
  "$@" > out 2> err || code=$?
  if [ "$code" != "$expected_code" ]; then
    echo "$*: expected exit code $expected_code, but got $code: $(cat err)"
    exit 1
  fi
}

# Checks that a file has each of the texts that follow its name.
expect_text() {
  file=$1
  shift
  for text in "$@"; do
    grep -qF -- "$text" "$file" || { echo "expected '$text' in $file: $(cat "$file")"; exit 1; }
  done
}
