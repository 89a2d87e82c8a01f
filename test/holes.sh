#!/bin/sh
# Maps real sparse files with the built program, $PROGRAM. It runs in an empty folder.
set -eu

truncate -s 400G probe
if [ "$(stat -c %b probe)" != 0 ]; then
  echo "this file system has no holes" > "$SKIP_FILE"
  exit 0
fi

# Writes 64 KiB at each of the given multiples of 64 KiB.
write_chunks() {
  file=$1
  shift
  for chunk in "$@"; do
    dd if=/dev/urandom of="$file" bs=64K count=1 seek="$chunk" conv=notrunc status=none
  done
}

# Checks the Data column: expect_data BYTES METHOD ARGUMENTS...
expect_data() {
  expected=$1
  method=$2
  shift 2
  "$PROGRAM" --free 1P --bytes "$@" > out 2> err
  got=$(awk -v method="$method" '$1 == method { print $6 }' out)
  if [ "$got" != "$expected" ] || [ -s err ]; then
    echo "$method $*: expected $expected bytes of data, but got:"
    cat out err
    exit 1
  fi
}

mkdir -p tree/sub
truncate -s 400G tree/sub/image
write_chunks tree/sub/image 0 2 15 16
ln tree/sub/image tree/again

expect_data $((800 << 30)) plain tree
expect_data $((400 << 30)) links tree
expect_data $((512 << 10)) sparse tree
expect_data $((256 << 10)) archive tree
expect_data $((400 << 30)) archive tree --no-holes

# The three regions share the first block, and the last reaches into the second.
expect_data $((2 << 20)) archive tree --block-size 1M

# The source may be one file, or a link that's followed.
ln -s tree link
expect_data $((256 << 10)) archive tree/again
expect_data $((256 << 10)) archive link/
expect_data 0 archive probe

# A name needn't be UTF-8, and a pipe isn't opened.
odd=$(printf 'odd\377\nname')
mkdir "$odd"
write_chunks "$odd/$odd" 100
mkfifo "$odd/pipe"
expect_data $((64 << 10)) archive "$odd"

# A path may be longer than PATH_MAX. Each turn moves the tree one level down.
long=$(printf '%0200d' 0)
mkdir deep
write_chunks deep/file 100
for _ in $(seq 100); do
  mkdir outer
  mv deep "outer/$long"
  mv outer deep
done
expect_data $((64 << 10)) archive deep
rm -r deep

# Root maps a file whatever its mode.
mkdir locked
truncate -s 1G locked/file
chmod 0 locked/file
if [ -r locked/file ]; then expect_data 0 archive locked; fi

# Nobody can map a file while another program holds a write lease on it, so it's counted as full.
mkdir leased
truncate -s 1G leased/file
python3 - "$PROGRAM" leased --free 1P --bytes --method archive > out 2> err <<'END'
import fcntl, signal, subprocess, sys
signal.signal(signal.SIGIO, signal.SIG_IGN)
with open("leased/file", "r+b") as file:
    fcntl.fcntl(file, fcntl.F_SETLEASE, fcntl.F_WRLCK)
    subprocess.run(sys.argv[1:], check=True)
END
grep -q "^archive .* $((1 << 30)) " out
grep -q "^Unmapped: *1 file, counted as full" out
grep -q "^willitfit: file: can't map its holes: " err
