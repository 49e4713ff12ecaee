#!/bin/sh
# Tries the built program, $PROGRAM. It runs in an empty folder.
set -eu

printf '>a|North\nACGT\n>b|captive\nACGA\n' > in.fasta
"$PROGRAM" in.fasta --report | grep -q '2 animals'
"$PROGRAM" --help | grep -q usage
