#!/bin/sh
# README.md says that the proofs are checked for four types of key. That's only so for a function
# that proved.stet calls, and `stet prove` still passes if one is left out.
set -eu

calls=$(sed -n '/^fn call_everything/,/^}/p' proved.stet)
methods=$(sed -n 's/^pub fn Table\.\([a-z_0-9]*\).*/\1/p' cohorts.stet src/table/*.stet | grep -vx new)
reports=$(sed -n 's/^pub fn \([a-z_0-9]*\).*/\1/p' report.stet | grep .)

status=0
for name in $(printf 'activity.%s\n' $methods) $(printf 'report.%s\n' $reports); do
  case $calls in
    *"$name("*) ;;
    *)
      echo "call_everything in proved.stet doesn't call $name."
      status=1
      ;;
  esac
done
exit $status
