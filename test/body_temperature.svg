<svg xmlns="http://www.w3.org/2000/svg" width="100mm" height="100mm" viewBox="0 0 100 100" font-family="Helvetica, Arial, &#39;Liberation Sans&#39;, sans-serif" fill="#111">
<rect width="100" height="100" fill="#fff"/>
<rect x="3" y="3" width="94" height="94" rx="2.5" fill="none" stroke="#666" stroke-width="0.25"/>
<g class="header"><text class="formula" x="7" y="10.6" font-size="3.8" font-weight="normal" text-anchor="start">F = 1.8 × C + 32</text>
</g>
<line x1="7" y1="13.74" x2="93" y2="13.74" stroke="#666" stroke-width="0.15"/>
<g class="chart" transform="translate(7 25.74)">
<g class="example" stroke="#d1491f" fill="#d1491f" stroke-width="0.22">
<g stroke-dasharray="1.6 1"><line x1="40" y1="18.28" x2="46" y2="18.28"/></g><circle cx='43' cy='18.28' r='0.45'/><circle cx='43' cy='18.28' r='0.45'/><circle cx='43' cy='18.28' r='0.45'/>
</g>
<g class="scale" fill="#111">
<text class="name" x="41" y="-7.57" font-size="3.8" font-weight="bold" text-anchor="end">C</text>
<text class="unit" x="41" y="-3.97" font-size="2.8" font-weight="normal" text-anchor="end">°C</text>
<g stroke="#111" stroke-width="0.3" stroke-linecap="square"><line x1="43" y1="36.56" x2="43" y2="0"/></g>
<g stroke="#111" stroke-width="0.16">
<line data-value="0" x1="43" y1="36.56" x2="40.3" y2="36.56"/>
<line data-value="1" x1="43" y1="35.65" x2="41.8" y2="35.65"/>
<line data-value="2" x1="43" y1="34.73" x2="41.8" y2="34.73"/>
<line data-value="3" x1="43" y1="33.82" x2="41.8" y2="33.82"/>
<line data-value="4" x1="43" y1="32.9" x2="41.8" y2="32.9"/>
<line data-value="5" x1="43" y1="31.99" x2="41.1" y2="31.99"/>
<line data-value="6" x1="43" y1="31.08" x2="41.8" y2="31.08"/>
<line data-value="7" x1="43" y1="30.16" x2="41.8" y2="30.16"/>
<line data-value="8" x1="43" y1="29.25" x2="41.8" y2="29.25"/>
<line data-value="9" x1="43" y1="28.33" x2="41.8" y2="28.33"/>
<line data-value="10" x1="43" y1="27.42" x2="40.3" y2="27.42"/>
<line data-value="11" x1="43" y1="26.51" x2="41.8" y2="26.51"/>
<line data-value="12" x1="43" y1="25.59" x2="41.8" y2="25.59"/>
<line data-value="13" x1="43" y1="24.68" x2="41.8" y2="24.68"/>
<line data-value="14" x1="43" y1="23.76" x2="41.8" y2="23.76"/>
<line data-value="15" x1="43" y1="22.85" x2="41.1" y2="22.85"/>
<line data-value="16" x1="43" y1="21.94" x2="41.8" y2="21.94"/>
<line data-value="17" x1="43" y1="21.02" x2="41.8" y2="21.02"/>
<line data-value="18" x1="43" y1="20.11" x2="41.8" y2="20.11"/>
<line data-value="19" x1="43" y1="19.19" x2="41.8" y2="19.19"/>
<line data-value="20" x1="43" y1="18.28" x2="40.3" y2="18.28"/>
<line data-value="21" x1="43" y1="17.37" x2="41.8" y2="17.37"/>
<line data-value="22" x1="43" y1="16.45" x2="41.8" y2="16.45"/>
<line data-value="23" x1="43" y1="15.54" x2="41.8" y2="15.54"/>
<line data-value="24" x1="43" y1="14.62" x2="41.8" y2="14.62"/>
<line data-value="25" x1="43" y1="13.71" x2="41.1" y2="13.71"/>
<line data-value="26" x1="43" y1="12.8" x2="41.8" y2="12.8"/>
<line data-value="27" x1="43" y1="11.88" x2="41.8" y2="11.88"/>
<line data-value="28" x1="43" y1="10.97" x2="41.8" y2="10.97"/>
<line data-value="29" x1="43" y1="10.05" x2="41.8" y2="10.05"/>
<line data-value="30" x1="43" y1="9.14" x2="40.3" y2="9.14"/>
<line data-value="31" x1="43" y1="8.23" x2="41.8" y2="8.23"/>
<line data-value="32" x1="43" y1="7.31" x2="41.8" y2="7.31"/>
<line data-value="33" x1="43" y1="6.4" x2="41.8" y2="6.4"/>
<line data-value="34" x1="43" y1="5.48" x2="41.8" y2="5.48"/>
<line data-value="35" x1="43" y1="4.57" x2="41.1" y2="4.57"/>
<line data-value="36" x1="43" y1="3.66" x2="41.8" y2="3.66"/>
<line data-value="37" x1="43" y1="2.74" x2="41.8" y2="2.74"/>
<line data-value="38" x1="43" y1="1.83" x2="41.8" y2="1.83"/>
<line data-value="39" x1="43" y1="0.91" x2="41.8" y2="0.91"/>
<line data-value="40" x1="43" y1="0" x2="40.3" y2="0"/>
</g>
<text class="label" x="39.6" y="37.47" font-size="2.6" font-weight="normal" text-anchor="end">0</text>
<text class="label" x="39.6" y="28.33" font-size="2.6" font-weight="normal" text-anchor="end">10</text>
<text class="label" x="39.6" y="19.19" font-size="2.6" font-weight="normal" text-anchor="end">20</text>
<text class="label" x="39.6" y="10.05" font-size="2.6" font-weight="normal" text-anchor="end">30</text>
<text class="label" x="39.6" y="0.91" font-size="2.6" font-weight="normal" text-anchor="end">40</text>
<polygon class="pointer" points="43,2.74 41,2.09 41,3.39"/>
<polyline class="leader" points="41,2.74 40.4,2.74 36.19,2.74 35.59,2.74 34.99,2.74" fill="none" stroke="#111" stroke-width="0.13"/>
<rect x="28.66" y="1.57" width="5.82" height="2.6" fill="#fff"/>
<text class="mark" x="34.49" y="3.65" font-size="2.6" font-style="italic" text-anchor="end" xml:space="preserve">body</text>
</g>
<g class="scale" fill="#0b4a8f">
<text class="name" x="45" y="-7.57" font-size="3.8" font-weight="bold" text-anchor="start">F</text>
<text class="unit" x="45" y="-3.97" font-size="2.8" font-weight="normal" text-anchor="start">°F</text>
<g stroke="#0b4a8f" stroke-width="0.3" stroke-linecap="square"><line x1="43" y1="36.56" x2="43" y2="0"/></g>
<g stroke="#0b4a8f" stroke-width="0.16">
<line data-value="32" x1="43" y1="36.56" x2="45.7" y2="36.56"/>
<line data-value="34" x1="43" y1="35.54" x2="44.2" y2="35.54"/>
<line data-value="36" x1="43" y1="34.53" x2="44.2" y2="34.53"/>
<line data-value="38" x1="43" y1="33.51" x2="44.2" y2="33.51"/>
<line data-value="40" x1="43" y1="32.5" x2="45.7" y2="32.5"/>
<line data-value="42" x1="43" y1="31.48" x2="44.2" y2="31.48"/>
<line data-value="44" x1="43" y1="30.47" x2="44.2" y2="30.47"/>
<line data-value="46" x1="43" y1="29.45" x2="44.2" y2="29.45"/>
<line data-value="48" x1="43" y1="28.44" x2="44.2" y2="28.44"/>
<line data-value="50" x1="43" y1="27.42" x2="44.9" y2="27.42"/>
<line data-value="52" x1="43" y1="26.4" x2="44.2" y2="26.4"/>
<line data-value="54" x1="43" y1="25.39" x2="44.2" y2="25.39"/>
<line data-value="56" x1="43" y1="24.37" x2="44.2" y2="24.37"/>
<line data-value="58" x1="43" y1="23.36" x2="44.2" y2="23.36"/>
<line data-value="60" x1="43" y1="22.34" x2="45.7" y2="22.34"/>
<line data-value="62" x1="43" y1="21.33" x2="44.2" y2="21.33"/>
<line data-value="64" x1="43" y1="20.31" x2="44.2" y2="20.31"/>
<line data-value="66" x1="43" y1="19.3" x2="44.2" y2="19.3"/>
<line data-value="68" x1="43" y1="18.28" x2="44.2" y2="18.28"/>
<line data-value="70" x1="43" y1="17.26" x2="44.9" y2="17.26"/>
<line data-value="72" x1="43" y1="16.25" x2="44.2" y2="16.25"/>
<line data-value="74" x1="43" y1="15.23" x2="44.2" y2="15.23"/>
<line data-value="76" x1="43" y1="14.22" x2="44.2" y2="14.22"/>
<line data-value="78" x1="43" y1="13.2" x2="44.2" y2="13.2"/>
<line data-value="80" x1="43" y1="12.19" x2="45.7" y2="12.19"/>
<line data-value="82" x1="43" y1="11.17" x2="44.2" y2="11.17"/>
<line data-value="84" x1="43" y1="10.16" x2="44.2" y2="10.16"/>
<line data-value="86" x1="43" y1="9.14" x2="44.2" y2="9.14"/>
<line data-value="88" x1="43" y1="8.12" x2="44.2" y2="8.12"/>
<line data-value="90" x1="43" y1="7.11" x2="44.9" y2="7.11"/>
<line data-value="92" x1="43" y1="6.09" x2="44.2" y2="6.09"/>
<line data-value="94" x1="43" y1="5.08" x2="44.2" y2="5.08"/>
<line data-value="96" x1="43" y1="4.06" x2="44.2" y2="4.06"/>
<line data-value="98" x1="43" y1="3.05" x2="44.2" y2="3.05"/>
<line data-value="100" x1="43" y1="2.03" x2="45.7" y2="2.03"/>
<line data-value="104" x1="43" y1="0" x2="45.7" y2="-1.17"/>
</g>
<text class="label" x="46.4" y="37.47" font-size="2.6" font-weight="normal" text-anchor="start">32</text>
<text class="label" x="46.4" y="33.41" font-size="2.6" font-weight="normal" text-anchor="start">40</text>
<text class="label" x="46.4" y="23.25" font-size="2.6" font-weight="normal" text-anchor="start">60</text>
<text class="label" x="46.4" y="13.1" font-size="2.6" font-weight="normal" text-anchor="start">80</text>
<text class="label" x="46.4" y="2.94" font-size="2.6" font-weight="normal" text-anchor="start">100</text>
<text class="label" x="46.4" y="-0.26" font-size="2.6" font-weight="normal" text-anchor="start">104</text>
</g>
</g>
<line x1="7" y1="68.8" x2="93" y2="68.8" stroke="#666" stroke-width="0.15"/>
<g class="footer"><text class="strong" x="7" y="74.1" font-size="3" font-weight="bold" text-anchor="start">1.</text>
<text class="body" x="11.5" y="74.1" font-size="3" font-weight="normal" text-anchor="start">Find <tspan font-weight='bold'>C</tspan> on the left of the line and read <tspan font-weight='bold'>F</tspan> opposite it.</text>
<text class="body" x="7" y="78.8" font-size="3" font-weight="normal" text-anchor="start"><tspan font-weight='bold'>Example</tspan> (dashed): C = 20 °C gives F ≈ 68 °F.</text>
<text class="body" x="7" y="83.5" font-size="3" font-weight="normal" text-anchor="start"><tspan font-weight='bold'>Expected</tspan> <tspan font-weight='bold'>reading</tspan> <tspan font-weight='bold'>error</tspan> ±0.56 °F, for a hand that&#39;s off by</text>
<text class="body" x="7" y="87.4" font-size="3" font-weight="normal" text-anchor="start">0.2 mm.</text>
<text class="body" x="7" y="92.1" font-size="3" font-weight="normal" text-anchor="start"><tspan font-weight='bold'>Tolerance</tspan> ±1.7 °F.</text>
</g>
</svg>
