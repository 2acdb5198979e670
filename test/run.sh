#!/bin/sh
# Tries the built program, $PROGRAM, on real files and pipes. It runs in an empty folder.
set -eu

# Runs a command, saves what it prints in the files out and err, and checks its exit code.
expect_exit() {
  expected_code=$1
  shift
  code=0
  "$@" > out 2> err || code=$?
  if [ "$code" != "$expected_code" ]; then
    echo "$*: expected exit code $expected_code, but got $code: $(cat err)"
    exit 1
  fi
}

printf '/a /b\n/b /c\n/caf\351 /d\n/loop /loop\n' > list
cp list original
expect_exit 1 "$PROGRAM" pack list -o pack
echo 'line 4: /loop is in a loop, and moves to /loop' | diff - out

printf '/a\n/caf\351\n' | expect_exit 0 "$PROGRAM" resolve pack
printf '/c\n/d\n' | diff - out
expect_exit 1 "$PROGRAM" resolve pack /loop

# The list is safe however it's named.
ln -s list link
expect_exit 2 "$PROGRAM" pack list -o link
expect_exit 2 "$PROGRAM" pack - -o list < list
cmp list original

# The pack doesn't replace its own report.
echo '/a /a' | expect_exit 2 "$PROGRAM" pack - -o out
echo 'line 1: /a is in a loop, and moves to /a' | diff - out

# If the report can't be written, the pack isn't replaced.
if [ -w /dev/full ]; then
  cp pack earlier
  echo '/a /a' | expect_exit 2 sh -c '"$PROGRAM" pack - -o pack > /dev/full'
  cmp pack earlier
  echo '/a /b' | expect_exit 0 sh -c '"$PROGRAM" pack - -o pack > /dev/full'
fi

# Runs a command that has to be refused for its --out, with no report.
expect_device_refused() {
  expect_exit 2 "$@"
  grep '^forwarder: --out .*device' err > /dev/null || { echo "$*: $(cat err)"; exit 1; }
  diff /dev/null out
}

# A device or a pipe gets nothing.
echo '/a /b' > good
{ "$PROGRAM" pack list -o /dev/stdout 2> err || echo "exit $?"; } | cat > piped
echo 'exit 2' | diff - piped
mkfifo pipe
for target in pipe /dev/zero /dev/stdout /dev/stderr /dev/fd/1; do
  ln -sf "$target" link
  for name in "$target" link; do
    expect_device_refused "$PROGRAM" pack list -o "$name"
    expect_device_refused "$PROGRAM" pack good -o "$name"
  done
done

# That's so even if a stream's device leads to a pack.
cp pack earlier
expect_device_refused sh -c '"$PROGRAM" pack good -o /dev/stdout >> pack'
expect_device_refused sh -c '"$PROGRAM" pack good -o /dev/fd/3 3>> pack'
cmp pack earlier

# The null device is a dry run.
ln -sf /dev/null link
for name in /dev/null link; do
  expect_exit 1 "$PROGRAM" pack list -o "$name"
  echo 'line 4: /loop is in a loop, and moves to /loop' | diff - out
done

# A link to a missing file, an empty one or a pack is followed, and stays a link.
expect_exit 0 "$PROGRAM" pack good -o expected
: > empty
for target in missing empty pack; do
  ln -sf "$target" link
  expect_exit 0 "$PROGRAM" pack good -o link
  cmp "$target" expected
  test -L link
done
