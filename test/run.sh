#!/bin/sh
# Tests the output and exit codes of the built program, $PROGRAM. It runs in an empty folder.
set -eu

# Runs a command, saves what it prints in the files out and err, and checks its exit code.
expect_exit() {
  expected_code=$1
  shift
  code=0
  "$@" > out 2> err || code=$?
  if [ "$code" != "$expected_code" ]; then
    echo "$*: expected exit code $expected_code, but got $code: $(cat err)"
    exit 1
  fi
}

expect_text() {
  grep -qF -- "$2" "$1" || { echo "expected '$2' in $1, but got: $(cat "$1")"; exit 1; }
}

mkdir tree
head -c 1000000 /dev/urandom > tree/a
ln tree/a tree/b

expect_exit 0 "$PROGRAM" tree --free 1.5M
expect_exit 0 "$PROGRAM" tree --free 1.5M --method links
expect_exit 1 "$PROGRAM" tree --free 1.5M --method plain
expect_exit 1 "$PROGRAM" tree --free 1.5M --no-hard-links
expect_text out 'no: it needs hard links'
expect_exit 0 "$PROGRAM" tree/a tree/b --free 1.5M --method links
expect_exit 1 "$PROGRAM" tree/a tree/b --free 1G --method links --no-hard-links

# A FAT32 stick can't hold a symbolic link, even one that leads nowhere.
typed_limits="--free 64GB --block-size 32K --max-file-size 4294967295
  --no-holes --no-hard-links --no-symlinks"
mkdir photos
echo x > photos/a
ln -s photos shortcut
expect_exit 1 "$PROGRAM" shortcut $typed_limits
expect_exit 1 "$PROGRAM" shortcut tree/a $typed_limits
expect_exit 0 "$PROGRAM" shortcut/ $typed_limits
expect_exit 0 "$PROGRAM" shortcut/ tree/a $typed_limits
for target in a nowhere; do
  ln -sf $target photos/link
  expect_exit 1 "$PROGRAM" photos $typed_limits
  [ "$(grep -c 'no: it needs symbolic links$' out)" = 4 ] || { cat out; exit 1; }
done

# Nor a file of 4 GiB.
truncate -s 4294967295 film
expect_exit 0 "$PROGRAM" film --fs fat32 --free 64GB
truncate -s +1 film
expect_exit 1 "$PROGRAM" film --fs fat32 --free 64GB --max-file-size 8G
expect_text out 'no: a file is too large'
expect_exit 0 "$PROGRAM" film --fs exfat --free 64GB

expect_exit 2 "$PROGRAM" missing --free 1G
expect_text err 'no such file or folder'

expect_exit 0 "$PROGRAM" --help
expect_text out 'usage: willitfit [options] SOURCE...'

# A forecast that nobody could read isn't a yes.
expect_exit 2 sh -c '"$PROGRAM" tree --free 1G > /dev/full'
expect_text err 'output was lost'
