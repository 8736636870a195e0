<?xml version="1.0"?>
<VTKFile type="UnstructuredGrid" version="0.1">
  <UnstructuredGrid>
    <Piece NumberOfPoints="5" NumberOfCells="2">
      <Points>
        <DataArray type="Float64" NumberOfComponents="3" format="ascii">0 0 0  1.000001 0 0  0 1 0  0 0 1  0 0 -1</DataArray>
      </Points>
      <Cells>
        <DataArray type="Int32" Name="connectivity" format="ascii">0 1 2 3  0 2 1 4</DataArray>
        <DataArray type="Int32" Name="offsets" format="ascii">4 8</DataArray>
        <DataArray type="UInt8" Name="types" format="ascii">10 10</DataArray>
      </Cells>
      <PointData>
        <DataArray type="Float64" Name="pressure" format="ascii">100 101.75 102 99 104</DataArray>
      </PointData>
      <CellData>
        <DataArray type="Float64" Name="velocity" NumberOfComponents="3" format="ascii">0 0 2.5  0 0 2.25</DataArray>
        <DataArray type="UInt8" Name="vtkGhostType" format="ascii">1 0</DataArray>
      </CellData>
    </Piece>
  </UnstructuredGrid>
</VTKFile>
