#!/bin/sh
# Tries the built program, $PROGRAM, on real files. It runs in an empty folder.
set -eu

printf '>a|North\nACGT\n>b|captive\nACGA\n' > in.fasta
"$PROGRAM" in.fasta --report | grep -q '2 animals'
"$PROGRAM" --help | grep -q usage
"$PROGRAM" --help | grep -q '"captive" is always captive'
"$PROGRAM" --help | grep -q -e '--max-unknown N compares'
"$PROGRAM" --help | grep -q -e '--reads shows'
"$PROGRAM" --help | grep -q -e '--merge FROM=TO counts'

"$PROGRAM" in.fasta -o saved.svg
"$PROGRAM" < in.fasta | cmp - saved.svg

# An output that's a link to the input is refused too.
ln -s in.fasta link.svg
code=0
"$PROGRAM" in.fasta -o link.svg 2> err || code=$?
[ "$code" = 3 ]
grep -q 'would overwrite a file of sequences' err
grep -q ACGT in.fasta

# So is the file that standard input is redirected from.
for out in in.fasta link.svg; do
  code=0
  "$PROGRAM" -o "$out" < in.fasta 2> err || code=$?
  [ "$code" = 3 ]
  grep -q 'would overwrite a file of sequences' err
  grep -q ACGT in.fasta
done

# And one that's piped in.
code=0
cat in.fasta | "$PROGRAM" -o in.fasta 2> err || code=$?
[ "$code" = 3 ]
grep -q ACGT in.fasta

# And one that's unpacked into the program.
gzip -c in.fasta > in.fasta.gz
cp in.fasta.gz before.gz
code=0
gzip -dc in.fasta.gz | "$PROGRAM" -o in.fasta.gz 2> err || code=$?
[ "$code" = 3 ]
cmp in.fasta.gz before.gz

# A stream isn't read to see what it holds.
"$PROGRAM" in.fasta -o /dev/stdout | cmp - saved.svg
"$PROGRAM" in.fasta -o /dev/stdout > stream.svg
cmp stream.svg saved.svg

# Other text is replaced, whether the input is redirected or piped.
echo old > other.svg
"$PROGRAM" -o other.svg < in.fasta
cmp other.svg saved.svg
echo old > other.svg
cat in.fasta | "$PROGRAM" -o other.svg
cmp other.svg saved.svg
