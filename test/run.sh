#!/bin/sh
# Runs the built program, $PROGRAM, on real files. It starts in an empty folder.
set -eu

# Runs a command, saves what it prints in the files out and err, and checks its exit code.
expect_exit() {
  expected_code=$1
  shift
  code=0
  "$@" > out 2> err || code=$?
  if [ "$code" != "$expected_code" ]; then
    echo "$*: expected exit code $expected_code, but got $code: $(cat err)"
    exit 1
  fi
}

expect_text() {
  grep -qF -- "$2" "$1" || { echo "expected '$2' in $1, but got: $(cat "$1")"; exit 1; }
}

# Prints a piece with one cell, given the height of its last corner and the order of its corners.
piece() {
  cat <<END
<VTKFile type="UnstructuredGrid"><UnstructuredGrid><Piece NumberOfPoints="4" NumberOfCells="1">
<Points><DataArray type="Float32" NumberOfComponents="3" format="ascii">0 0 0 1 0 0 0 1 0 0 0 $1</DataArray></Points>
<Cells>
<DataArray type="Int32" Name="connectivity" format="ascii">$2</DataArray>
<DataArray type="Int32" Name="offsets" format="ascii">4</DataArray>
<DataArray type="UInt8" Name="types" format="ascii">10</DataArray>
</Cells>
<PointData><DataArray type="Float32" Name="p" format="ascii">1 2 3 4</DataArray></PointData>
</Piece></UnstructuredGrid></VTKFile>
END
}

# Prints an index of these sources.
index() {
  echo '<VTKFile type="PUnstructuredGrid"><PUnstructuredGrid>'
  printf '<Piece Source="%s"/>\n' "$@"
  echo '</PUnstructuredGrid></VTKFile>'
}

piece 1 '0 1 2 3' > upper.vtu
piece -1 '0 2 1 3' > lower.vtu
expect_exit 0 "$PROGRAM" upper.vtu lower.vtu -o all.vtu
expect_text all.vtu 'NumberOfPoints="5" NumberOfCells="2"'

# The report is lost, so the exit code mustn't say that all is well.
if [ -w /dev/full ]; then
  expect_exit 3 sh -c '"$0" upper.vtu lower.vtu -o all.vtu > /dev/full' "$PROGRAM"
  expect_text err 'the mesh is saved, but the report is incomplete'
fi

ln lower.vtu same.vtu
expect_exit 2 "$PROGRAM" upper.vtu lower.vtu -o same.vtu
expect_text err 'both a piece and the output'

ln -s lower.vtu link.vtu
expect_exit 2 "$PROGRAM" upper.vtu lower.vtu -o link.vtu
expect_text err 'both a piece and the output'

# The index and its files are outside the working folder.
mkdir run elsewhere
index ../upper.vtu "$PWD/lower.vtu" > run/step.pvtu
expect_exit 0 sh -c 'cd elsewhere && "$0" ../run/step.pvtu' "$PROGRAM"
expect_text out "../run/../upper.vtu  $PWD/lower.vtu"
cmp run/step.vtu all.vtu

# A pipe can only be read once, whichever it holds.
index "$PWD/upper.vtu" | expect_exit 0 "$PROGRAM" /dev/stdin lower.vtu -o piped.vtu
cmp piped.vtu all.vtu
cat upper.vtu | expect_exit 0 "$PROGRAM" /dev/stdin lower.vtu -o piped.vtu

for input in ../lower.vtu step.pvtu; do
  ln -sf "$input" run/step.vtu
  expect_exit 2 "$PROGRAM" run/step.pvtu
  expect_text err 'both a piece and the output'
done

ln -s loop loop
expect_exit 3 "$PROGRAM" upper.vtu lower.vtu -o loop

expect_exit 2 "$PROGRAM" missing -o all.vtu
expect_text err 'no such file or folder'

expect_exit 0 "$PROGRAM" --help
expect_text out usage
