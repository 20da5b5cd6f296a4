#!/bin/sh
# Runs the built program, $PROGRAM, on mailboxes far larger than a day's, and checks their totals.
set -eu

shop=$(dirname "$0")/../examples/shop.json
separator='From ann@example.com Tue Jan  5 09:12:00 2027'
bend='Bend: angle 90, flange 25, thickness 2, punch P1, die V12'
titles='part,angle,flange,thickness,punch,die'

# Quotes the mailbox on standard input, and checks the exit code and how many totals are as given.
# A fourth argument is a flag for the program.
expect_totals() {
  code=0
  timeout 60 "$PROGRAM" ${4-} --shop "$shop" - > out 2> err || code=$?
  count=$(grep -c "^  Total  *$3 s\$" out || true)
  if [ "$code" != "$1" ] || [ "$count" != "$2" ]; then
    echo "expected exit code $1 and $2 totals of $3 s, but got $code and $count: $(cat err)"
    exit 1
  fi
}

echo 'many requests'
seq 20000 | sed "s/.*/$separator\n\nPart: &\n$bend\n/" | expect_totals 0 20000 617

echo 'many parts in one request, one with a huge name'
{
  printf '%s\n\nPart: %0100000d\n%s\n' "$separator" 0 "$bend"
  seq 49999 | sed "s/.*/Part: &\n$bend/"
} | expect_totals 0 1 850600
[ "$(wc -c < out)" -lt 10000000 ]

echo 'a long table with a very wide header'
{
  printf '%s\n\n%s' "$separator" "$titles"
  seq 100000 | sed 's/^/,note /' | tr -d '\n'
  echo
  seq 100000 | sed 's/.*/Lid,90,25,2,P1,V12/'
} | expect_totals 1 1 1700600

echo 'a reply that mentions each of its many parts, above a long earlier mail'
{
  printf '%s\nSubject: RE: Covers\n\n' "$separator"
  seq 50000 | sed "s/.*/Part: &/"
  seq 50000 | sed "s/.*/Part: &\n$bend/"
  echo '-----Original Message-----'
  seq 100000 | sed "s/.*/Part: &\n$bend\n$bend/"
} | expect_totals 1 1 850600

echo 'a deep page with many stray end tags and classes, and every other part struck out'
{
  printf '%s\nContent-Type: text/html\n\n<style>\n' "$separator"
  seq 20000 | sed 's/.*/.old& { text-decoration: line-through }/'
  echo '</style>'
  seq 20000 | sed "s|.*|<div></i>Part: new &<br>$bend<p class=old&>Part: old &<br>$bend</p>|"
} | expect_totals 1 1 340600
[ "$(grep -c '^  old [0-9]' out)" = 20000 ]

echo 'a long table of ditto rows, with many numbered columns'
{
  printf '%s\n\n%s' "$separator" "$titles,steel"
  seq 100000 | sed 's/^/,angle /' | tr -d '\n'
  printf '\nLid,90,25,2,P1,V12,S275\n'
  seq 99999 | sed 's/.*/",90,25,2,P1,V12,"/'
} | expect_totals 1 1 1700600

echo 'many parts that the plain version wraps, and whose HTML has a note or a hidden bend for each'
{
  printf '%s\nContent-Type: multipart/alternative; boundary=b\n\n--b\n\n' "$separator"
  seq 50001 | sed "s/.*/Part: &\n$bend/; s/ punch/\npunch/"
  printf -- '--b\nContent-Type: text/html\n\n'
  seq 25000 | sed "s/.*/Part: &<br>$bend<br>Rev: &<br>/"
  seq 25001 50000 | sed "s|.*|Part: &<div hidden>$bend</div>|"
  echo '--b--'
} | expect_totals 1 1 425600

echo 'many parts whose price breaks are in an order list that only the HTML version can read'
{
  printf '%s\nContent-Type: multipart/alternative; boundary=b\n\n--b\n\n' "$separator"
  seq 50000 | sed "s/.*/Part: &\n$bend/"
  printf -- '--b\nContent-Type: text/html\n\n<table><tr><td><p>Part</p><td><p>Qty</p>\n'
  seq 50000 | sed 's|.*|<tr><td><p>&</p><td><p>1/2/3/4/5/6/7/1000000</p>|'
  printf '</table>\n--b--\n'
} | expect_totals 0 1 '850600 s .* 850000000600'

echo 'a reply that gives one part a great many quantities, and marks earlier mail in one version'
{
  printf '%s\nSubject: RE: Covers\n' "$separator"
  printf 'Content-Type: multipart/alternative; boundary=b\n\n--b\n\n%s,qty\n' "$titles"
  seq 50000 | sed 's/.*/Lid,90,25,2,P1,V12,&/'
  printf 'Tray,90,25,2,P1,V12,10\n-----Original Message-----\nPart,Qty\n'
  seq 50000 | sed 's/.*/Tray,&/'
  printf -- '--b\nContent-Type: text/html\n\n<pre>Part,Qty\n'
  seq 50000 | sed 's/.*/Lid,&\nTray,&/'
  printf '</pre>\n--b--\n'
} | expect_totals 1 1 770

echo 'many parts whose headings give quantities, and that an order list names again'
{
  printf '%s\n\n' "$separator"
  seq 50000 | sed "s/.*/Part & (qty 2)\n$bend/"
  echo 'Part,Qty 1,Qty 2,'
  seq 50000 | sed 's/.*/Part  &,2,2,/'
  seq 100000 | sed 's/.*/Part:/' | tr -d '\n'
  printf '1 qty 2\n'
} | expect_totals 1 1 1700600
[ "$(grep -c "wasn't read" out)" = 2 ]
[ "$(grep -c '^  the number in the title "Qty [12]"' out)" = 2 ]

echo 'a very wide price grid, half of it only in the HTML, in a reply that marks one version'
{
  printf '%s\nSubject: RE: Grid\n' "$separator"
  printf 'Content-Type: multipart/alternative; boundary=b\n\n--b\n\nPart: Lid\n%s\n\nPart' "$bend"
  seq 50000 | sed 's/^/,Qty /' | tr -d '\n'
  printf '\nLid,\n-----Original Message-----\nPart'
  seq 100001 150000 | sed 's/^/,Qty /' | tr -d '\n'
  printf '\n--b\nContent-Type: text/html\n\nPart: Lid<br>%s<table><tr><td>Part' "$bend"
  seq 100000 | sed 's/^/<td>Qty /'
  printf '</table><table><tr><td>Part'
  seq 100001 150000 | sed 's/^/<td>Qty /'
  printf '</table>\n--b--\n'
} | expect_totals 1 1 617
[ "$(grep -c '^  the number in the title' out)" = 100000 ]

echo 'a long table whose names are merged over two rows, and its thickness over all of them'
{
  printf '%s\nContent-Type: text/html\n\n<table>' "$separator"
  echo "$titles" | sed 's/^/<tr><td>/; s/,/<td>/g'
  echo '<tr><td>Lid<td>90<td>25<td rowspan=0>2<td>P1<td>V12'
  seq 30000 | sed 's/.*/<tr><td rowspan=2>&<td>90<td>25<td>P1<td>V12<tr><td>90<td>12<td>P1<td>V12/'
} | expect_totals 0 1 1020617

echo 'a long table with line breaks and stray marks, below many lines that each close and open a cell'
{
  printf '%s\n\n' "$separator"
  seq 100000 | sed 's/.*/a","b/'
  printf '\n%s,"last\nnote"\n' "$titles"
  seq 30000 | sed 's/.*/"Lid\n&",90,25,2,P1,V12,"cut\n",90,25,2,P1,V12,hole 2"\n,90,25,2,P1,V12,"a\nb"/'
} | expect_totals 1 1 1530600

echo 'subtotals for a great many groups, each with its own set of sixteen stations'
shop=sixteen.json
limits='"min_angle": 90, "max_angle": 90, "min_thickness": 2, "max_thickness": 2'
stations=$(seq 16 | sed "s/.*/{\"name\": \"S&\", \"punch\": \"P&\", \"die\": \"V12\", \"setup_seconds\": 600, $limits}/" | paste -sd,)
echo "{\"stations\": [$stations], \"rates\": [{\"up_to_thickness\": 2, \"seconds_per_bend\": 1}]}" > "$shop"
{
  printf '%s\n\n%s,qty\n' "$separator" "$titles"
  seq 65535 | awk '{
    for (at = 1; at <= 16; at++) if (int($1 / 2 ^ (at - 1)) % 2) print $1 ",90,25,2,P" at ",V12,1/10"
  }'
} | expect_totals 0 1 '533888 s  *5252480' --subtotals
sums=$(awk '$1 == "Subtotal" { rows++; one += $2; ten += $4 } END { print rows, one, ten }' out)
[ "$sums" = '65535 533888 5252480' ]
