<style>
  @page { margin: 1in; }
  body { font: 12pt/1.35 "Times New Roman", Times, serif; color: black; margin: 0; }
  section + section { break-before: page; }
  h1 { font-size: 16pt; }
  h2 { font-size: 13pt; margin-top: 1.5em; break-after: avoid; }
  table { width: 100%; border-collapse: collapse; font-size: 10.5pt; }
  th, td { border: 1px solid #999; padding: 4pt 6pt; text-align: left; vertical-align: top; }
  tr, .signature { break-inside: avoid; }
  .held { background: #fde8e8; }
  .block { margin-left: 25%; }
  .signature { position: relative; margin-top: 0.6in; }
  .line { display: flex; gap: 0.5em; }
  .line span { flex: 0 1 3.2in; height: 1.2em; border-bottom: 1px solid black; }
  .nested { margin-left: 1em; }
  .line.company + div { margin-left: 2em; }
  .flag { position: absolute; right: 100%; margin-right: 1em; white-space: nowrap; font: 9pt sans-serif; }
  footer { margin-top: 1in; text-align: center; break-inside: avoid; }
  footer small { display: block; font-size: 8pt; }

  @media screen {
    body { background: #ddd; }
    section { max-width: 6.5in; margin: 1em auto; padding: 1in; background: white; }
  }
</style>
