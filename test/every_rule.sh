#!/bin/sh
# `stet prove` checks a rule that nothing calls for Int alone, and doesn't say so. README.md
# promises more, so proofs/item_types.stet has to call each rule in proved.stet.
set -eu

# Takes the bound on the rules' type of item, and the function that has to call those rules.
expect_called() {
  rules=$(sed -n "s/^pub fn \([a-z_]*\)<T: $1>.*/\1/p" proved.stet | grep .)
  for rule in $rules; do
    if ! sed -n "/^fn $2</,/^}/p" proofs/item_types.stet | grep -q " $rule[(<]"; then
      echo "$2 in proofs/item_types.stet doesn't call $rule"
      exit 1
    fi
  done
}

expect_called Owned use_one_urn_rules
expect_called 'Owned + Copy' use_two_urn_rules
