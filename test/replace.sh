#!/bin/sh
# Tries --replace through the built program, $PROGRAM, where a simulated machine can't: with real
# streams, and within the limits in package.stet.
set -eu
example=$(cd "$(dirname "$0")/../example" && pwd)

homogenize() { "$PROGRAM" --stations "$example/stations.csv" "$@"; }

homogenize --temperatures "$example/temperatures.csv" --out first > expected
homogenize --temperatures first/adjusted.csv --out second > /dev/null
cp -R second result

# A result is an input even as standard input.
status=0
homogenize --temperatures /dev/stdin --out result --replace < result/adjusted.csv \
  > printed 2> warned || status=$?
[ "$status" -eq 3 ]
[ ! -s printed ]
grep -q 'adjusted.csv is an input' warned
diff -r second result

# A pipe is none, and the folder's name may end in a slash.
cat "$example/temperatures.csv" |
  homogenize --temperatures /dev/stdin --out result/ --replace > printed
cmp expected printed
diff -r first result

# Nor is a pipe on another descriptor, as from bash's <(...).
cat "$example/temperatures.csv" |
  homogenize --temperatures /dev/fd/5 --out result --replace 5<&0 < /dev/null > printed
cmp expected printed

# A run that has replaced the results doesn't then fail for want of somewhere to say so.
if [ -c /dev/full ]; then
  homogenize --temperatures first/adjusted.csv --out result --replace > /dev/full 2> warned
  grep -q 'the summary was lost' warned
  diff -r second result
fi

# The working folder can't be replaced, and that's said before the input's mistake is found.
printf 'station,month,temperature\nAshby,1900-01,warm\n' > bad.csv
rm -r first
cp -R result first
status=0
(cd result && homogenize --temperatures ../bad.csv --out ../result --replace) > printed 2> warned ||
  status=$?
[ "$status" -eq 3 ]
[ ! -s printed ]
[ "$(cat warned)" = "homogenize: can't save --out ../result: it's the working folder, so run from outside it" ]
diff -r first result

# A folder that's shared through another group is refused, and README.md's way around that works.
if [ "$(id -u)" -eq 0 ]; then group=50; else group=$(id -G | tr ' ' '\n' | grep -vx "$(id -g)" | head -1); fi
if [ -n "$group" ] && chgrp "$group" result; then
  umask 022
  chmod 750 result
  status=0
  homogenize --temperatures bad.csv --out result --replace 2> warned || status=$?
  [ "$status" -eq 3 ]
  grep -q "wouldn't get its group" warned

  mkdir shared
  chgrp "$group" shared
  chmod g+s shared
  mv result shared/
  homogenize --temperatures "$example/temperatures.csv" --out shared/result --replace > printed
  cmp expected printed
  [ "$(find shared/result -group "$group" -perm -g+r | wc -l)" -eq 3 ]
  [ -z "$(find shared/result -prune -perm -o+x)" ]
fi
