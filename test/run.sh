#!/bin/sh
# Tries the built program, $PROGRAM, on real files. It runs in an empty folder.
set -eu

printf '>a|North\nACGT\n>b|captive\nACGA\n' > in.fasta
"$PROGRAM" in.fasta --report | grep -q '2 animals'
"$PROGRAM" --help | grep -q usage
"$PROGRAM" --help | grep -q '"captive" is always captive'
"$PROGRAM" --help | grep -q -e '--max-unknown N compares'
"$PROGRAM" --help | grep -q -e '--reads shows'
"$PROGRAM" --help | grep -q -e '--merge FROM=TO counts'

"$PROGRAM" in.fasta -o saved.svg
"$PROGRAM" < in.fasta | cmp - saved.svg

# expect_spared FILE KIND [INPUT] checks that saving to FILE is refused for being "a file KIND",
# and leaves it as it was.
expect_spared() {
  out=$1 kind=$2
  shift 2
  cp "$out" before
  code=0
  "$PROGRAM" "$@" -o "$out" 2> err || code=$?
  [ "$code" = 3 ]
  grep -q "would overwrite a file $kind" err
  cmp "$out" before
}

# The input is spared, whether it's named, linked to, redirected, piped in or unpacked.
ln -s in.fasta link.svg
gzip -c in.fasta > in.fasta.gz
expect_spared link.svg 'of sequences' in.fasta
expect_spared in.fasta 'of sequences' < in.fasta
expect_spared link.svg 'of sequences' < in.fasta
cat in.fasta | expect_spared in.fasta 'of sequences'
gzip -dc in.fasta.gz | expect_spared in.fasta.gz "that isn't UTF-8 text"

# A stream isn't read to see what it holds.
"$PROGRAM" in.fasta -o /dev/stdout | cmp - saved.svg
"$PROGRAM" in.fasta -o /dev/stdout > stream.svg
cmp stream.svg saved.svg

# Other text is replaced, whether the input is redirected or piped.
echo old > other.svg
"$PROGRAM" -o other.svg < in.fasta
cmp other.svg saved.svg
echo old > other.svg
cat in.fasta | "$PROGRAM" -o other.svg
cmp other.svg saved.svg
