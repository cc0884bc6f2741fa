solid bracket
  facet normal 0 1 0
    outer loop
      vertex 40 5 0
      vertex 10 5 0
      vertex 10 5 20
    endloop
  endfacet
  facet normal 0 1 0
    outer loop
      vertex 40 5 0
      vertex 10 5 20
      vertex 40 5 20
    endloop
  endfacet
  facet normal 0.1951 0.9808 0
    outer loop
      vertex 10 5 0
      vertex 8.0866 5.3806 0
      vertex 8.0866 5.3806 20
    endloop
  endfacet
  facet normal 0.1951 0.9808 0
    outer loop
      vertex 10 5 0
      vertex 8.0866 5.3806 20
      vertex 10 5 20
    endloop
  endfacet
  facet normal 0.5556 0.8315 0
    outer loop
      vertex 8.0866 5.3806 0
      vertex 6.4645 6.4645 0
      vertex 6.4645 6.4645 20
    endloop
  endfacet
  facet normal 0.5556 0.8315 0
    outer loop
      vertex 8.0866 5.3806 0
      vertex 6.4645 6.4645 20
      vertex 8.0866 5.3806 20
    endloop
  endfacet
  facet normal 0.8315 0.5556 0
    outer loop
      vertex 6.4645 6.4645 0
      vertex 5.3806 8.0866 0
      vertex 5.3806 8.0866 20
    endloop
  endfacet
  facet normal 0.8315 0.5556 0
    outer loop
      vertex 6.4645 6.4645 0
      vertex 5.3806 8.0866 20
      vertex 6.4645 6.4645 20
    endloop
  endfacet
  facet normal 0.9808 0.1951 0
    outer loop
      vertex 5.3806 8.0866 0
      vertex 5 10 0
      vertex 5 10 20
    endloop
  endfacet
  facet normal 0.9808 0.1951 0
    outer loop
      vertex 5.3806 8.0866 0
      vertex 5 10 20
      vertex 5.3806 8.0866 20
    endloop
  endfacet
  facet normal 1 0 0
    outer loop
      vertex 5 10 0
      vertex 5 30 0
      vertex 5 30 20
    endloop
  endfacet
  facet normal 1 0 0
    outer loop
      vertex 5 10 0
      vertex 5 30 20
      vertex 5 10 20
    endloop
  endfacet
  facet normal 0 1 0
    outer loop
      vertex 5 30 0
      vertex 0 30 0
      vertex 0 30 20
    endloop
  endfacet
  facet normal 0 1 0
    outer loop
      vertex 5 30 0
      vertex 0 30 20
      vertex 5 30 20
    endloop
  endfacet
  facet normal -1 0 0
    outer loop
      vertex 0 30 0
      vertex 0 0 0
      vertex 0 0 20
    endloop
  endfacet
  facet normal -1 0 0
    outer loop
      vertex 0 30 0
      vertex 0 0 20
      vertex 0 30 20
    endloop
  endfacet
  facet normal 0 -1 0
    outer loop
      vertex 0 0 0
      vertex 40 0 0
      vertex 40 0 20
    endloop
  endfacet
  facet normal 0 -1 0
    outer loop
      vertex 0 0 0
      vertex 40 0 20
      vertex 0 0 20
    endloop
  endfacet
  facet normal 1 0 0
    outer loop
      vertex 40 0 0
      vertex 40 5 0
      vertex 40 5 20
    endloop
  endfacet
  facet normal 1 0 0
    outer loop
      vertex 40 0 0
      vertex 40 5 20
      vertex 40 0 20
    endloop
  endfacet
  facet normal 0 0 1
    outer loop
      vertex 0 0 20
      vertex 40 0 20
      vertex 40 5 20
    endloop
  endfacet
  facet normal 0 0 1
    outer loop
      vertex 0 0 20
      vertex 40 5 20
      vertex 10 5 20
    endloop
  endfacet
  facet normal 0 0 1
    outer loop
      vertex 0 0 20
      vertex 10 5 20
      vertex 8.0866 5.3806 20
    endloop
  endfacet
  facet normal 0 0 1
    outer loop
      vertex 0 0 20
      vertex 8.0866 5.3806 20
      vertex 6.4645 6.4645 20
    endloop
  endfacet
  facet normal 0 0 1
    outer loop
      vertex 0 0 20
      vertex 6.4645 6.4645 20
      vertex 5.3806 8.0866 20
    endloop
  endfacet
  facet normal 0 0 1
    outer loop
      vertex 0 0 20
      vertex 5.3806 8.0866 20
      vertex 5 10 20
    endloop
  endfacet
  facet normal 0 0 1
    outer loop
      vertex 0 0 20
      vertex 5 10 20
      vertex 5 30 20
    endloop
  endfacet
  facet normal 0 0 1
    outer loop
      vertex 0 0 20
      vertex 5 30 20
      vertex 0 30 20
    endloop
  endfacet
  facet normal 0 0 -1
    outer loop
      vertex 0 0 0
      vertex 40 5 0
      vertex 40 0 0
    endloop
  endfacet
  facet normal 0 0 -1
    outer loop
      vertex 0 0 0
      vertex 10 5 0
      vertex 40 5 0
    endloop
  endfacet
  facet normal 0 0 -1
    outer loop
      vertex 0 0 0
      vertex 8.0866 5.3806 0
      vertex 10 5 0
    endloop
  endfacet
  facet normal 0 0 -1
    outer loop
      vertex 0 0 0
      vertex 6.4645 6.4645 0
      vertex 8.0866 5.3806 0
    endloop
  endfacet
  facet normal 0 0 -1
    outer loop
      vertex 0 0 0
      vertex 5.3806 8.0866 0
      vertex 6.4645 6.4645 0
    endloop
  endfacet
  facet normal 0 0 -1
    outer loop
      vertex 0 0 0
      vertex 5 10 0
      vertex 5.3806 8.0866 0
    endloop
  endfacet
  facet normal 0 0 -1
    outer loop
      vertex 0 0 0
      vertex 5 30 0
      vertex 5 10 0
    endloop
  endfacet
  facet normal 0 0 -1
    outer loop
      vertex 0 0 0
      vertex 0 30 0
      vertex 5 30 0
    endloop
  endfacet
endsolid bracket
