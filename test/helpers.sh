# What the scripts in this folder share. It has no #! line, so it isn't run as one of them.

package=$PWD

# Makes $folder for a program inside the package, which can `import tending`.
make_folder_in_package() {
  mkdir -p tmp
  folder=$(mktemp -d tmp/script.XXXXXX)
  trap 'rm -r "$folder"' EXIT
}

# Makes a new program outside the package, goes to its folder, and adds the package by this name.
enter_new_program() {
  folder=$(mktemp -d)
  trap 'rm -r "$folder"' EXIT

  cd "$folder"
  stet new . tool empty
  stet add "$package" "$1"
}

# The rest are for a script that has made a folder in the package. It defines `program_with`, which
# prints a program that has the given statement in it.

compiles() {
  program_with "$1" > "$folder/main.stet"
  stet check "$folder/main.stet" > "$folder/report" 2>&1
}

fail_with_report() {
  echo "$1"
  cat "$folder/main.stet" "$folder/report"
  exit 1
}

# accepts STATEMENT
accepts() {
  compiles "$1" || fail_with_report "refused: $1"
}

# refuses STATEMENT ERROR_CODE
refuses() {
  if compiles "$1"; then fail_with_report "accepted: $1"; fi
  grep -q "error: $2:" "$folder/report" || fail_with_report "not $2: $1"
}
