#!/bin/sh
# Runs $PROGRAM on problems far larger than a lecture's. It exits with 0 only if the check passed.
set -eu

at_rest() {
  primes=
  for _ in $(seq "$1"); do
    printf "y%s(0) = 0, " "$primes"
    primes="$primes'"
  done
}

# A square wave with 60 switches.
input=1
for k in $(seq 60); do input="$input + 2(-1)^$k u(t - $k)"; done
"$PROGRAM" "y'' + y' + y = $input" "$(at_rest 2)" > out
test "$(grep -c 'which is the input' out)" = 61

# A Fourier series, of which only the seventh harmonic resonates.
input=0
for k in $(seq 30); do input="$input + sin(${k}t)/$k"; done
"$PROGRAM" "y'' + 49y = $input" "$(at_rest 2)" > out
test "$(grep -c Resonance out)" = 1
grep -qF 'exponent ±7i' out

# Eight harmonics of pi, whose constants are long fractions in pi.
input=0
for k in $(seq 8); do input="$input + sin(${k}pi t)/$k"; done
"$PROGRAM" "y'' + y' + y = $input" "$(at_rest 2)" > out

# Sixteen harmonics of a square wave of period 2. This takes about 3 seconds.
input=0
for k in $(seq 1 2 31); do input="$input + sin(${k}pi t)/$k"; done
timeout 60 "$PROGRAM" "y'' + 3y' + y = $input" "$(at_rest 2)" > out

# Sixty steps at pi/k, whose phases have every prime below 60 in them.
input=1
for k in $(seq 60); do input="$input + u(t - pi/$k)"; done
"$PROGRAM" "y'' + y = $input" "$(at_rest 2)" > out
grep -qF 'y keeps oscillating' out

# High powers, a high order and long decimals.
"$PROGRAM" "y'' + y = t^100 u(t - 1) + t^20 sin(t)" "$(at_rest 2)" > out
"$PROGRAM" "y'''''''''''' - y = sin(t)" "$(at_rest 12)" > out
"$PROGRAM" "1.23456789012345y'' + 9.87654321098765y' + 3.14159265358979y = u(t - 0.123456)" \
  "$(at_rest 2)" > out
grep -qF 'y settles at 100000000000000/314159265358979.' out

# Sixty impulses that are timed to the swing, and so aren't resonance.
input="delta(t)"
for k in $(seq 59); do input="$input + delta(t - 2pi*$k)"; done
"$PROGRAM" "y'' + y = $input" "$(at_rest 2)" > out
test "$(grep -c "y' jumps by 1 at" out)" = 60
grep -qF 'y(t) = 60 sin(t)' out
test "$(grep -c Resonance out)" = 0

# Sixty spikes of changing strength, each of which leaves a term of its own.
input=0
for k in $(seq 60); do input="$input + delta(t - $k)"; done
"$PROGRAM" "y'' + y' + y = t sin(t) ($input)" "$(at_rest 2)" > out
test "$(grep -c 'as the input does' out)" = 60

# The derivative of a square wave with 60 switches, and a thousandth derivative.
input=1
for k in $(seq 60); do input="$input + 2(-1)^$k u(t - $k)"; done
"$PROGRAM" "y'' + y' + y = ($input)'" "$(at_rest 2)" > out
test "$(grep -c "y' jumps by 2 at" out) $(grep -c "y' jumps by -2 at" out)" = "30 30"
"$PROGRAM" "y' = (t e^t)$(printf "'%.0s" $(seq 1000))" "$(at_rest 1)" > out
grep -qF "y' = 1000e^t + t e^t" out

# Sixty supplies that are all switched on at 0, and so make one impulse.
input=0
for k in $(seq 60); do input="$input + cos(${k}t) u(t)"; done
"$PROGRAM" "y'' + y' + y = ($input)'" "$(at_rest 2)" > out
grep -qF "y' jumps by 60 at t = 0" out

# Thirty-five phases that cancel, from the start and at sixty switches.
phases=0
for k in $(seq 35); do phases="$phases + sin(t + $k*2pi/35)"; done
input=1
for k in $(seq 60); do input="$input + u(t - $k)"; done
"$PROGRAM" "y''' + y' + y = ($input) ($phases)" "$(at_rest 3)" > out
test "$(grep -c 'which is the input' out)" = 1
grep -qxF '  y(t) = 0' out
