#!/bin/sh
# Runs the built program, PROGRAM, with arguments. `--help` ends the process, so a test in
# src/main.tests couldn't see how it exits.

# Takes an argument, the exit code that it should get, and some words that it should print.
check() {
  said=$("$PROGRAM" "$1" 2>&1)
  code=$?
  case "$code $said" in
    "$2 "*"$3"*) ;;
    *) echo "with $1, it exited with $code and said: $said"; exit 1 ;;
  esac
}

check --help 0 "usage: goat"
check x 2 "doesn't take any operands"
