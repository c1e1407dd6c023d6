<svg xmlns="http://www.w3.org/2000/svg" width="280" height="320">
  <path stroke="#b9c4ff" stroke-opacity=".17" stroke-linecap="round"
    d="M12 20v18M41 190v14M66 96v22M93 270v16M118 34v12M139 158v20M166 228v14M188 72v18M214 290v20M237 140v12M262 8v22M271 214v16"/>
</svg>
