# Each .txt file here has a command's arguments on its first line, and then the whole report.
# After changing the report's words or layout on purpose, record them again from the project's top:
#
#     stet build && sh test/reports/record.sh
#
# Then read the diff, since no figure should have changed.
set -eu
for file in test/reports/*.txt; do
  arguments=$(head -n 1 "$file")
  report=$(tmp/main $arguments)
  printf '%s\n%s\n' "$arguments" "$report" > "$file"
done
