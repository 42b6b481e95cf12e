.summary { max-width: 48rem; }
.steps { display: grid; grid-template-columns: repeat(auto-fill, minmax(min(480px, 100%), 1fr)); gap: 20px; margin-top: 16px; }
.step h3, .step p { margin: 0 0 4px; }
canvas { display: block; width: 100%; height: auto; border-radius: 4px; }
