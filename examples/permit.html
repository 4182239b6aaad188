<!doctype html>
<html lang="en">
<head><meta charset="utf-8"><title>Apply for a visitor permit</title></head>
<body>
<nav><a href="/visas">Visas and immigration</a></nav>
<main>
  <h1>Visitor permits</h1>
  <p>A permit lets you stay for up to 6 months. Most people get a decision in 3 weeks.</p>

  <h2>Eligibility</h2>
  <p>You cannot apply if:</p>
  <ul>
    <li>you are under 18</li>
    <li>you have a <a href="/check-immigration-status">visa</a></li>
    <li>you plan to work as:
      <ul><li>a doctor</li><li>a sports coach</li></ul>
    </li>
  </ul>

  <h2>Fees</h2>
  <table>
    <tr><th>Service</th><th>Fee</th></tr>
    <tr><td>Standard</td><td>£115</td></tr>
    <tr><td>Priority</td><td>£500</td></tr>
  </table>
  <p>You will not get a refund if your application is refused.</p>
</main>
</body>
</html>
